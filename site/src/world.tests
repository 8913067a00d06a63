import ./bird { Flock }
import ./referee { expect_fair_tick, lives_in }
import ./world_helpers { Spot, lake_5, run_seasons, run_ticks, run_to_end_of, tower_1 }

test "a feature can't be put out of reach, and the map holds only so many" {
  var world = World(1, birds_per_flock: 2)
  world.move(tower_1, Place { x: -50_000, y: 100 })
  expect world.land.features[0].at == Place { x: -8400, y: 100 }
  for _ in 0..30 { world.add(:fog, Place { x: 0, y: 90_000 }) }
  expect world.land.features.size == 16 and world.land.features[15].at.y == 5400
}

test "a feature's id is never used again" {
  var world = World(1, birds_per_flock: 2)
  world.remove(lake_5)
  expect world.add(:tower, Place { x: 0, y: 0 }) == 5
  expect world.land.features.map(feature => feature.id) == [0, 1, 2, 3, 5]
}

// Passes time as the page does, a part of a tick on each frame.
fn play_fairly(edit world: World, ticks: Int) {
  for _ in 0..ticks {
    (before, land) = (copy world.colony, copy world.land)
    while world.colony.ticks == before.ticks { world.pass_time(0.05) }
    expect_fair_tick(before, world.colony, land)
  }
}

test "all 2,400 birds of the opening world fly over its real towers, lakes and fog" {
  set_time_limit(5m)
  var world = World(1)
  world.is_restless = true
  expect world.colony.birds.size == 2400
  play_fairly(edit world, 5 * ticks_per_season)

  // By now the fog has drifted across a flock's way, and a tower has fallen.
  expect world.colony.birds.any(bird => {
    bird.memory.flight.track.any(place => world.land.is_under(:fog, place))
  })

  expect world.land.features.size == 4
}

// The first five are the opening features'.
type FeatureId = Int where 0 <= it <= 7

type Deed =
  | add(FeatureKind, Spot)
  | move(FeatureId, Spot)
  | remove(FeatureId)
  | toggle_restless
  | make_touchy

data Turn { deed: Deed, ticks: u8 }

fn carry_out(edit world: World, deed: Deed) {
  match deed {
    :add(kind, spot) => world.add(kind, spot.place())
    :move(id, spot) => world.move(id, spot.place())
    :remove(id) => world.remove(id)
    :toggle_restless => world.is_restless = not world.is_restless
    :make_touchy => world.set_temperament(Temperament { daring: 0.5, tolerance: 100 })
  }
}

test "birds fly over the real land, whatever the viewer does" (seed: u8, turns: [Turn; 6]) {
  set_time_limit(5m)
  var world = World(seed, birds_per_flock: 5)
  world.is_restless = true
  for turn in turns {
    lives = lives_in(world.colony)
    carry_out(edit world, turn.deed)
    expect lives_in(world.colony) == lives

    // That's long enough in all for the land to change by itself.
    play_fairly(edit world, 100 + Int(turn.ticks) / 4)
  }
}

test "at full size, a fifth of each flock is new each season, and has soon learned the way" {
  set_time_limit(5m)
  var world = World(1)
  run_to_end_of(edit world, 1)
  for season in 2..=7 {
    run_seasons(edit world, 1)
    birds = world.colony.birds
    for flock in Flock.all {
      expect birds.count(bird => bird.flock == flock and bird.first_season == season) == 80
    }

    expect birds.all(bird => bird.knows_the_way() or bird.first_season >= season - 1)
  }
}

test "a second is twelve ticks, however it's cut into frames" {
  var framed = World(1, birds_per_flock: 5), ticked = World(1, birds_per_flock: 5)
  (framed.is_restless, ticked.is_restless) = (true, true)
  frames = each(1, 4, 64)
  for _ in 0..60 * frames { framed.pass_time(1 / F32(frames)) }
  run_ticks(edit ticked, 60 * 12)
  expect lives_in(framed.colony) == lives_in(ticked.colony) and framed.land == ticked.land
}
