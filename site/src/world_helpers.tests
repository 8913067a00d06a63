// Helpers for the tests that run a world without the page.
import ./colony { ticks_per_season }
import ./ghosts { Ghost }
import ./land { FeatureKind, Land }
import ./landmarks { Countryside }
import ./place { Place }
import ./referee { expect_fair_tick }
import ./world { World, flock_size }

// The ids of the opening things, named as on the page, which counts from 1.
pub const tower_1 = 0
pub const lake_2 = 1
pub const tower_3 = 2
pub const fog_4 = 3
pub const lake_5 = 4

pub const towers_and_lakes: List<Int> = [tower_1, lake_2, tower_3, lake_5]

// The ids of the things that come next.
pub const first_added = 5
pub const second_added = 6

// Where tower 1 stands, beside Ashby's way home.
pub const tower_spot = Place { x: -4500, y: 700 }

// ## Making a world

pub fn bare_land() -> Land { Land { countryside: Countryside(1) } }

pub fn clear_the_land(edit world: World) {
  for feature in copy world.land.features { world.remove(feature.id) }
}

pub fn bare_world(seed: Int, birds_per_flock: Size = flock_size) -> World {
  var world = World(seed, birds_per_flock: birds_per_flock)
  clear_the_land(edit world)
  world
}

// Season 6 is beginning, and both towers and both lakes have just gone. The fog is still there.
pub fn haunted_world(seed: Int, birds_per_flock: Size = flock_size) -> World {
  var world = World(seed, birds_per_flock: birds_per_flock)
  run_seasons(edit world, 5)
  for id in towers_and_lakes { world.remove(id) }
  world
}

// ## Running it

pub fn run_ticks(edit world: World, ticks: Int) {
  for _ in 0..ticks { world.tick() }
}

pub fn run_seasons(edit world: World, seasons: Int) {
  run_ticks(edit world, seasons * ticks_per_season)
}

// The next tick will begin the season after.
pub fn run_to_end_of(edit world: World, season: Int) {
  run_ticks(edit world, season * ticks_per_season - 1 - world.colony.ticks)
}

// Runs one tick, and has the referee judge it.
pub fn tick_fairly(edit world: World) {
  (before, land) = (copy world.colony, copy world.land)
  world.tick()
  expect_fair_tick(before, world.colony, land)
}

// ## Finding things in it

pub fn perch_of(ring: Int, world: World) -> Size {
  world.colony.birds.find_where(bird => bird.ring == ring) else panic("it isn't alive")
}

pub fn ghost_called(title: Str, world: World) -> Ghost {
  world.haunting.ghosts.first_where(it => it.title() == title) else panic("there's no {title}")
}

// ## Inputs to generate

// This reaches a little past the edge of the map.
pub data Spot { east: i8, south: i8 }

pub fn Spot.place(self) -> Place { Place { x: Int(@east) * 70, y: Int(@south) * 45 } }

// A thing comes somewhere on the map, and some `ticks` pass.
pub data Upheaval { kind: FeatureKind, x: i8, y: i8, ticks: u8 }

pub fn Upheaval.place(self) -> Place { Place { x: Int(@x) * 60, y: Int(@y) * 40 } }
