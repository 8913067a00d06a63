// What each phase of a tick may do. Colony.tick's proof joins these up into fairness.stet's rule.
part of colony

// A bird whose flight had ended has judged it, and is ready for the next.
spec fn has_rested(was: Bird, bird: Bird) -> Bool {
  is_same_bird(was, bird)
    and bird.memory.site == was.memory.site
    and bird.memory.flight == flight_to_come(was.memory)
    and bird.memory.route == route_to_come(was.memory)
}

// Some birds in the baskets have retired, none of them early, and the rest are as they were.
spec fn has_only_retired(before: Colony, after: Colony) -> Bool {
  after.birds.size == before.birds.size
    and after.ticks == before.ticks
    and after.baskets == before.baskets
    and after.next_ring >= before.next_ring
    and every perch, was in before.birds {
      bird = after.birds[perch]
      identical(bird, was)
        or (is_due(was, before.season())
          and before.baskets[Int(was.flock)].has(perch)
          and is_newcomer(was, bird, before.season())
          and bird.ring >= before.next_ring)
    }
}

// Birds may have changed partners or taken off, but each knows just what it knew.
spec fn is_regrouped(before: Colony, after: Colony) -> Bool {
  after.birds.size == before.birds.size
    and after.ticks == before.ticks
    and every perch, was in before.birds {
      is_same_bird(was, after.birds[perch])
        and identical(after.birds[perch].memory, was.memory)
        and if before.is_flying(perch) { after.is_flying(perch) }
    }
}

// The birds on these outings have each flown one stroke, and the rest are as they were.
spec fn has_flown(before: Colony, after: Colony, outings: [Outing], land: Land) -> Bool {
  after.birds.size == before.birds.size
    and after.ticks == before.ticks
    and after.pairs == before.pairs
    and after.outings.map(it => it.lead) == before.outings.map(it => it.lead)
    and every perch, was in before.birds {
      bird = after.birds[perch]
      if outings.any(outing => is_on(outing, perch, before.pairs)) {
        is_same_bird(was, bird)
          and bird.memory.route == was.memory.route
          and is_one_stroke(
            was.memory.flight,
            bird.memory.flight,
            land,
            before.partner(perch) is none,
          )
          and (has_ended(was.memory.flight)
            or is_not_stranded(was.memory.flight, bird.memory.flight, land))
      } else {
        identical(bird, was)
      }
    }
}
