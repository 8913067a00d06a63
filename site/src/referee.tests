// Helpers for the tests that judge what a tick did to the birds. They work the rules out afresh,
// with their own numbers, so that a slip in the code isn't in its judge too.
import ./bird { Bird, Flock }
import ./colony { Colony }
import ./flight { Flight }
import ./land { FeatureKind, Land }
import ./landmarks { Landmark }
import ./place { Place, loft }
import ./steering

// All that there is to a bird. Unlike a Bird, it can be copied and compared.
pub data Life {
  ring: Int,
  flock: Flock,
  first_season: Int,
  site: Place,
  route: Flight?,
  flight: Flight,
}

pub fn lives_in(colony: Colony) -> List<Life> {
  colony.birds.map(bird => Life {
    ring: bird.ring,
    flock: bird.flock,
    first_season: bird.first_season,
    site: bird.memory.site,
    route: bird.memory.route,
    flight: bird.memory.flight,
  })
}

// `land` is what stood there as the tick began.
pub fn expect_fair_tick(before: Colony, after: Colony, land: Land) {
  expect after.birds.size == before.birds.size
  expect_all_accounted_for(after)
  waiting = before.baskets.flat_map(basket => basket)
  grounded = after.baskets.flat_map(basket => basket)
  for perch, bird in after.birds {
    was = before.birds[perch]
    has_landed = is_home(was.memory.flight) or was.memory.flight.track.size > 140
    is_at_the_loft = has_landed or waiting.has(perch)
    expect bird.flock == was.flock
    if bird.ring == was.ring {
      expect bird.first_season == was.first_season
      expect_fair_route(was, bird, has_landed)
    } else {
      expect is_at_the_loft
      expect after.season() - was.first_season >= 5 and bird.first_season == after.season()
      expect bird.ring >= before.next_ring and bird.memory.route is none
    }

    // One that's still out when its five seasons are up retires as it lands. Only carrying can keep
    // it out for another whole season.
    expect after.season() - bird.first_season <= 5
      or (not is_at_the_loft and was.memory.flight.track[0] != was.flock.site)

    if grounded.has(perch) {
      expect is_at_the_loft
      expect bird.memory.flight == Flight(bird.flock.site)
    } else {
      start = if has_landed { Flight(bird.flock.site) } else { was.memory.flight }
      expect_fair_stroke(start, bird.memory.flight, land, after.partner(perch) is none)
      expect_fair_company(before, after, perch, start, is_at_the_loft)
    }
  }
}

// Every bird is either in a basket or in one outing, and is beside its partner.
fn expect_all_accounted_for(colony: Colony) {
  var seen = colony.baskets.flat_map(basket => basket)
  for outing in colony.outings {
    seen.push(outing.lead)
    if colony.partner(outing.lead) is some(partner) { seen.push(partner) }
  }

  expect seen.sorted() == List.filled_by(colony.birds.size, perch => perch)
  for perch, bird in colony.birds {
    partner = colony.birds[colony.partner(perch) else continue]
    expect partner.flock == bird.flock and partner.place() == bird.place()
  }
}

// A bird's route, even its first, is only ever the flight that it has just completed, all the way
// from its release site.
fn expect_fair_route(before: Bird, after: Bird, has_landed: Bool) {
  flight = before.memory.flight
  is_cheaper = if before.memory.route is some(known) { flight.energy < known.energy } else { true }
  if has_landed and flight.track[0] == before.flock.site and is_home(flight) and is_cheaper {
    expect after.memory.route == flight
  } else {
    expect after.memory.route == before.memory.route
  }
}

// In the air, partners stay together just as long as their routes agree, and no new pair forms.
fn expect_fair_company(
  before: Colony,
  after: Colony,
  perch: Size,
  start: Flight,
  is_released: Bool,
) {
  bird = after.birds[perch]
  if after.partner(perch) is some(other) {
    partner = after.birds[other]
    expect is_released or before.partner(perch) == other
    expect gap_between(bird, partner, start.place()) <= after.temperament.tolerance
  } else if not is_released and before.partner(perch) is some(other) {
    expect gap_between(bird, after.birds[other], start.place()) > after.temperament.tolerance
  }
}

// A bird that has no route has nothing to disagree about.
fn gap_between(a: Bird, b: Bird, place: Place) -> F32 {
  ours = a.memory.route else return 0
  theirs = b.memory.route else return 0
  steering.disagreement(ours, theirs, place.point())
}

fn expect_fair_stroke(before: Flight, after: Flight, land: Land, is_alone: Bool) {
  (from, to) = (before.place(), after.place())
  expect after.track == before.track + [to] and is_near(from, 100, to) and not is_near(from, 80, to)
  expect after.energy - before.energy == cost_at(to, land, is_alone)

  expect after.landmarks.starts_with(before.landmarks)
  for landmark in after.landmarks[before.landmarks.size..] {
    expect_fair_sighting(landmark, to, land)
  }

  // Nor is anything kept from the bird.
  if land.landmark_seen(to) is some(landmark) { expect after.landmarks.has(landmark) }
}

fn expect_fair_sighting(landmark: Landmark, from: Place, land: Land) {
  expect is_near(from, 400, landmark.at)
  expect not is_in(:fog, from, land) and not is_in(:fog, landmark.at, land)
  if landmark.kind == :tower {
    expect land.features.any(it => it.kind == :tower and it.at == landmark.at)
  } else {
    expect land.countryside.landmarks.has(landmark) and not is_in(:lake, landmark.at, land)
  }
}

fn cost_at(place: Place, land: Land, is_alone: Bool) -> Int {
  var cost = 10
  if is_in(:tower, place, land) { cost = 2 }
  if is_in(:lake, place, land) { cost = 30 }
  if is_in(:fog, place, land) { cost += 6 }
  if is_alone { cost += 2 }
  cost
}

table reach_of(kind: FeatureKind) -> Int {
  :tower => 800
  :lake  => 1000
  :fog   => 1200
}

fn is_in(kind: FeatureKind, place: Place, land: Land) -> Bool {
  land.features.any(feature => feature.kind == kind and is_near(place, reach_of(kind), feature.at))
}

fn is_home(flight: Flight) -> Bool { is_near(flight.place(), 120, loft) }

fn is_near(a: Place, meters: Int, b: Place) -> Bool {
  (Int(a.x) - b.x).pow(2) + (Int(a.y) - b.y).pow(2) <= meters * meters
}
