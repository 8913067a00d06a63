import ./bird { Flock }
import ./colony { ticks_per_season }
import ./place { Place }
import ./world { World }
import ./world_helpers { bare_land, run_ticks, tower_1 }

fn history_after(ticks: Int) -> History {
  land = bare_land()
  var colony = Colony(1, 2), history = History()
  for _ in 0..ticks {
    colony.tick(land)
    history.record(colony, land)
  }

  history
}

test "a logged bird leaves an unbroken flight line from its basket" {
  segments = history_after(41).layers[0].segments
  expect segments.size == 20 and segments[0].from == Flock.ashby.site.point()
  for k in 1..segments.size { expect segments[k].from == segments[k - 1].to }
}

test "a logged bird that's carried leaves no flight line across the gap" {
  var world = World(1, birds_per_flock: 2)
  spot = Place { x: 8000, y: 5000 }
  run_ticks(edit world, each(20, 21))
  world.carry(0, spot)
  run_ticks(edit world, 20)
  segments = world.history.layers[0].segments
  expect segments.any(it => it.from == spot.point())
  expect segments.all(it => (it.to - it.from).length() <= 200)
}

test "the latest 24 seasons are kept, in order" {
  history = history_after(30 * ticks_per_season - 1)
  expect history.layers.map(layer => layer.season) == List.filled_by(24, k => 7 + k)
  expect history.layer_of(9)?.season == 9
  expect history.layer_of(6) is none and history.layer_of(31) is none
}

test "the flight lines are the tracks of one bird in fifteen" {
  var world = World(1, birds_per_flock: 20), expected = List<Segment>()

  // By then every bird has set out, and none is home.
  run_ticks(edit world, 40)
  for perch in [0, 15, 30, 45, 60, 75, 90, 105] {
    points = world.colony.birds[perch].memory.flight.track.map(place => place.point())
    for k in 2..points.size - 1 by 2 {
      expected.push(Segment { from: points[k - 2], to: points[k] })
    }
  }

  segments = world.history.layers[0].segments
  expect segments.size == expected.size and expected.all(segment => segments.has(segment))
}

test "a past season has the land as it was when that season ended" {
  var world = World(1, birds_per_flock: 1)
  for season in 1..=3 {
    // That leaves the season one more tick.
    while world.colony.ticks < season * ticks_per_season - 2 { world.tick() }
    world.move(tower_1, Place { x: season * 1000, y: 0 })
  }

  expect [1, 2, 3].map(season => world.features_in(season)[0].at.x) == [1000, 2000, 3000]
}
