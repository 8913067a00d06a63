// What becomes of a bird that's carried somewhere else, and of the birds that aren't.
import ./colony { Temperament, ticks_per_season }
import ./land { FeatureKind }
import ./place { Place, loft }
import ./profile { Profile }
import ./referee { Life, lives_in }
import ./world { World }
import ./world_helpers { Spot, haunted_world, perch_of, run_ticks, run_to_end_of, tick_fairly }

const old_lake = Place { x: 4300, y: 500 }
const behind_the_lake = Place { x: 8400, y: 1000 }

// Both towers and both lakes went as season 6 began, and season 13 is ending.
fn world_of_traditions() -> World {
  var world = haunted_world(1)
  run_to_end_of(edit world, 13)
  world
}

// Returns the rings of the birds that it changed, which have all begun a new flight at `spot`.
fn carry(edit world: World, perch: Size, to: Place, spot: Place) -> List<Int> {
  (before, partners) = (lives_in(world.colony), copy world.colony.pairs.partners)
  world.carry(perch, to)
  expect world.colony.pairs.partners == partners
  var rings = List<Int>()
  for k, life in lives_in(world.colony) {
    if life == before[k] { continue }
    expect life == Life { ..before[k], flight: life.flight }
    expect life.flight.track == [spot] and life.flight.energy == 0
    expect life.flight.landmarks.is_empty()
    rings.push(life.ring)
  }

  rings.sorted()
}

// Returns the track from where the bird was put down, which has to end at the loft.
fn fly_home(edit world: World, perch: Size) -> List<Place> {
  while not world.colony.birds[perch].place().is_within(120, loft) {
    expect world.colony.birds[perch].memory.flight.track.size <= 140
    world.tick()
  }

  world.colony.birds[perch].memory.flight.track
}

// How far south of the old lake's middle a track passes, at its nearest. North is negative.
fn passing(track: [Place]) -> Int {
  nearest = track.min_by(place => place.squared_distance(old_lake)) else panic("an empty track")
  nearest.squared_distance(old_lake).isqrt() * (Int(nearest.y) - old_lake.y).sign()
}

test "a pair that's put down behind a lake that has gone still goes round it, to the north" {
  set_time_limit(5m)
  var world = world_of_traditions()
  (rowan, linnet) = (perch_of(7586, world), perch_of(7841, world))
  expect world.colony.ticks == 1871
    and world.colony.birds[rowan].place() == Place { x: 6591, y: -166 }
  expect carry(edit world, rowan, behind_the_lake, behind_the_lake) == [7586, 7841]
  track = fly_home(edit world, rowan)
  expect passing(track) < -500 and 90 <= track.size - 1 <= 110
  expect world.colony.birds[linnet].memory.flight.track == track
}

test "another pair goes round it to the south" {
  set_time_limit(5m)
  var world = world_of_traditions()
  (alder, umber) = (perch_of(7801, world), perch_of(7560, world))
  expect carry(edit world, alder, behind_the_lake, behind_the_lake) == [7560, 7801]
  track = fly_home(edit world, alder)
  expect passing(track) > 500 and 90 <= track.size - 1 <= 110
  expect world.colony.birds[umber].memory.flight.track == track
}

test "a pair that was nearly home has all its strokes again, from the edge of the map" {
  set_time_limit(5m)
  var world = world_of_traditions()
  (vesper, clover) = (perch_of(6923, world), perch_of(6667, world))
  flight = copy world.colony.birds[vesper].memory.flight
  expect flight.track.size - 1 == 94 and flight.place() == Place { x: 187, y: 43 }
  expect carry(edit world, vesper, Place { x: -9000, y: 6000 }, Place { x: -8400, y: 5400 })
    == [6667, 6923]
  track = fly_home(edit world, vesper)
  expect 105 <= track.size - 1 <= 120 and world.colony.birds[clover].memory.flight.track == track
}

test "a bird that has no partner is carried alone, and pays for being alone" {
  set_time_limit(5m)
  var world = world_of_traditions()
  (hazel, corner) = (perch_of(7431, world), Place { x: 8400, y: 5400 })
  expect carry(edit world, hazel, corner, corner) == [7431]
  world.tick()
  expect world.colony.birds[hazel].memory.flight.energy == 12
  expect fly_home(edit world, hazel)[0] == corner
}

test "a bird that's put down in a lake pays for the water, and gets home" {
  set_time_limit(5m)
  var world = world_of_traditions()
  (rowan, middle) = (perch_of(7586, world), Place { x: 8400, y: -3000 })
  world.add(:lake, middle)
  expect carry(edit world, rowan, middle, middle) == [7586, 7841]
  world.tick()
  expect world.colony.birds[rowan].memory.flight.energy == 30
  expect fly_home(edit world, rowan)[0] == middle
}

test "a bird in its basket isn't carried, and with none carried the ghosts are as they always were" {
  set_time_limit(5m)
  var world = world_of_traditions()
  thistle = perch_of(7965, world)
  expect world.haunting.ghosts.map(ghost => ghost.followers) == [401, 306, 270, 276]
  expect world.colony.is_in_basket(thistle)

  expect carry(edit world, thistle, behind_the_lake, behind_the_lake).is_empty()
}

test "a newcomer that's carried has no route and no teacher until it has flown the whole way" {
  var world = World(1, birds_per_flock: 5)
  while world.colony.birds[4].ring == 4 or world.colony.is_in_basket(4) { world.tick() }
  teacher = world.colony.partner(4) else panic("it should have set out with a teacher")
  route = copy world.colony.birds[teacher].memory.route
  world.carry(4, each(loft, Place { x: -600, y: 0 }))
  _ = fly_home(edit world, 4)
  world.tick()
  expect world.line_of(4) is none and Profile.of(world, 4).route is none
  expect world.colony.birds[teacher].memory.route == route

  track = fly_home(edit world, 4)
  world.tick()
  expect world.colony.birds[4].memory.route?.track == track
  expect Profile.of(world, 4).generation == 2
}

test "a bird that's carried again and again retires only when it gets home" {
  var world = World(1, birds_per_flock: 2)
  world.tick()
  for tick in 0..8 * ticks_per_season {
    if tick % 50 == 0 { world.carry(0, behind_the_lake) }
    tick_fairly(edit world)
  }

  expect world.colony.birds[0].ring == 0 and Profile.of(world, 0).age == 5
  _ = fly_home(edit world, 0)
  tick_fairly(edit world)
  expect world.colony.birds[0].first_season == world.colony.season()
}

type Perch = Int where 0 <= it < 24

data Errand { perch: Perch, to: Spot, kind: FeatureKind, thing: Spot, ticks: u8 }

test "any bird can be carried anywhere, and gets home unless it meets fog" (
  seed: u8,
  is_touchy: Bool,
  errands: [Errand; 6],
) {
  set_time_limit(5m)
  var world = World(seed, birds_per_flock: 4)
  if is_touchy {
    world.set_temperament(Temperament { daring: 0.5, tolerance: 100 })
  }

  for errand in errands {
    world.add(errand.kind, errand.thing.place())
    run_ticks(edit world, errand.ticks)
    (perch, to) = (errand.perch, errand.to.place())
    spot = Place { x: to.x.clamp(-8400, 8400), y: to.y.clamp(-5400, 5400) }
    is_flying =
      world.colony.outings.any(it => it.lead == perch or world.colony.partner(it.lead) == perch)
    pair = [some(perch), world.colony.partner(perch)].filter_map(it => it)
    rings = pair.map(it => world.colony.birds[it].ring).sorted()
    expect carry(edit world, perch, to, spot) == (if is_flying { rings } else { [] })
    if not is_flying { continue }

    var has_met_fog = false
    for _ in 0..140 {
      at = world.colony.birds[perch].place()
      if at.is_within(120, loft) { break }
      if world.land.is_under(:fog, at) { has_met_fog = true }
      tick_fairly(edit world)
    }

    expect has_met_fog or world.colony.birds[perch].place().is_within(120, loft)
    tick_fairly(edit world)
  }
}
