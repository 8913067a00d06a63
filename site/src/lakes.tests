// What whole flocks make of several lakes. These judge by the tracks that the birds remember.
import ./bird { Flock }
import ./colony { ticks_per_season }
import ./flight { Flight }
import ./place { Place }
import ./world { World, flock_size }

fn run_seasons(edit world: World, seasons: Int) {
  for _ in 0..seasons * ticks_per_season { world.tick() }
}

fn routes_of(flock: Flock, world: World) -> List<Flight> {
  world.colony.birds.filter_map(bird => if bird.flock == flock { bird.memory.route } else { none })
}

// A route is wet if over 200 m of it is over water, and a stroke is 90 m.
fn wet_routes(flock: Flock, world: World) -> Int {
  lakes = world.land.features.filter(it => it.kind == :lake)
  routes_of(flock, world).count(route => {
    route.track.count(place => lakes.any(lake => place.is_within(1000, lake.at))) * 90 > 200
  })
}

// ## At full size, in the first countryside

// The land is bare until these lakes come, as season 6 begins. They then stand for twelve seasons.
fn after_twelve_seasons(lakes: [(Int, Int)]) -> World {
  var world = World(1)
  for id in 0..5 { world.remove(id) }
  run_seasons(edit world, 5)
  for (x, y) in lakes { world.add(:lake, Place { x, y }) }
  run_seasons(edit world, 5)
  for _ in 6..=12 {
    run_seasons(edit world, 1)
    for flock in Flock.all { expect routes_of(flock, world).size >= 300 }
  }

  world
}

test "birds cross a moat round the loft, and get home" {
  set_time_limit(5m)
  world = after_twelve_seasons([(1300, 0), (0, 1300), (-1300, 0), (0, -1300)])
  for flock in Flock.all {
    expect wet_routes(flock, world) == routes_of(flock, world).size
  }
}

test "birds get home past a row of lakes right across the map" {
  set_time_limit(5m)
  world = after_twelve_seasons(List.filled_by(7, k => (3000, k * 1800 - 5400)))
  expect wet_routes(:dunmere, world) == routes_of(:dunmere, world).size
}
