// What a tick or a carry may do to the birds. These are words for claims, and none of them runs.
import ./bird { Bird, Flock }
import ./colony { Colony }
import ./flight { Flight, is_one_stroke }
import ./land { Land }
import ./memory { Memory, is_cheaper }
import ./place { Place }

pub spec fn is_fair_tick(before: Colony, after: Colony, land: Land) -> Bool {
  after.ticks == before.ticks + 1
    and after.birds.size == before.birds.size
    and every perch, was in before.birds {
      bird = after.birds[perch]
      start = flight_to_come(was.memory)
      is_at_the_loft = has_ended(was.memory.flight) or not before.is_flying(perch)

      // A bird retires just when it's due to, and otherwise only its own flight can be its route.
      has_fair_route = if is_at_the_loft and is_due(was, after.season()) {
        is_newcomer(was, bird, after.season()) and bird.ring >= before.next_ring
      } else {
        is_same_bird(was, bird) and bird.memory.route == route_to_come(was.memory)
      }

      // In the air, it flies one stroke over this land, and pays for being alone just if it is.
      has_fair_flight = if after.is_flying(perch) {
        is_one_stroke(start, bird.memory.flight, land, after.partner(perch) is none)
      } else {
        is_at_the_loft and bird.memory.flight == start
      }

      has_fair_route and has_fair_flight and is_not_stranded(start, bird.memory.flight, land)
    }
}

// A bird that's in the air begins a new flight at the spot, and so does its partner. They keep
// their routes, and every other bird is as it was.
pub spec fn is_fair_carry(before: Colony, after: Colony, chosen: Size, spot: Place) -> Bool {
  after.ticks == before.ticks
    and identical(after.pairs, before.pairs)
    and after.birds.size == before.birds.size
    and every perch, was in before.birds {
      bird = after.birds[perch]
      is_carried = before.is_flying(chosen) and (perch == chosen or before.partner(chosen) == perch)
      after.is_flying(perch) == before.is_flying(perch)
        and if is_carried {
          is_same_bird(was, bird)
            and identical(bird.memory.route, was.memory.route)
            and bird.memory.flight == Flight(spot)
        } else {
          identical(bird, was)
        }
    }
}

pub spec fn is_due(bird: Bird, season: Int) -> Bool { season - bird.first_season >= 5 }

pub spec fn is_same_bird(was: Bird, bird: Bird) -> Bool {
  bird.ring == was.ring and bird.flock == was.flock and bird.first_season == was.first_season
}

pub spec fn is_newcomer(was: Bird, bird: Bird, season: Int) -> Bool {
  bird.flock == was.flock and bird.first_season == season and bird.memory.route is none
}

pub spec fn has_ended(flight: Flight) -> Bool { flight.is_home() or flight.track.size > 140 }

// A bird has enough of its 140 strokes left to fly straight to the loft, at 90 m each.
pub spec fn can_get_home(flight: Flight) -> Bool {
  strokes_left = 141 - flight.track.size
  (at, reach) = (flight.place(), 120 + 90 * strokes_left)
  strokes_left >= 0 and at.x * at.x + at.y * at.y <= reach * reach
}

// Only fog can take a bird out of reach of home.
pub spec fn is_not_stranded(before: Flight, after: Flight, land: Land) -> Bool {
  if can_get_home(before) and not land.is_under(:fog, before.place()) { can_get_home(after) }
}

// Each flight begins within reach of home, so one that meets no fog ends there.
pub proof fn ends_at_the_loft(flock: Flock, flight: Flight) {
  claim can_get_home(Flight(flock.site))
  claim if can_get_home(flight) and has_ended(flight) { flight.is_home() }
}

// What a bird has in mind once a flight that has ended is behind it.
pub spec fn flight_to_come(memory: Memory) -> Flight {
  if has_ended(memory.flight) { Flight(memory.site) } else { memory.flight }
}

pub spec fn route_to_come(memory: Memory) -> Flight? {
  if memory.has_flown_the_whole_way() and is_cheaper(memory.flight, memory.route) {
    some(memory.flight)
  } else {
    memory.route
  }
}
