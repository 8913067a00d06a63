import ./world { World }
import ./world_helpers { clear_the_land, first_added, fog_4, run_seasons, run_ticks, tower_1 }

fn news_of_the_next(edit world: World, seasons: Int) -> List<Text> {
  run_seasons(edit world, seasons)
  world.take_news()
}

test "left alone, the land goes on making detours and taking their causes away" {
  var world = World(1, birds_per_flock: 10)
  world.is_restless = true
  expect news_of_the_next(edit world, 4) == ["A storm has toppled the tower on the way from Ashby."]
  expect news_of_the_next(edit world, 4) == ["The lake on the way from Coldwell has dried up."]
  expect news_of_the_next(edit world, 40).size >= 7
  expect world.haunting.ghosts.any(ghost => ghost.feature.id >= first_added)
}

// A full-size world that has been left alone, with the news of that last tick still to be taken.
fn left_alone(seed: Int, ticks: Int) -> World {
  var world = World(seed)
  world.is_restless = true
  run_ticks(edit world, ticks - 1)
  _ = world.take_news()
  world.tick()
  world
}

fn new_ghosts(world: World) -> List<Ghost> {
  world.haunting.ghosts.filter(ghost => ghost.season == world.colony.season())
}

test "the news of a tower that stood nearer to another flock's way names the flock that bent" {
  set_time_limit(10m)
  var world = left_alone(1, 4608)
  expect world.take_news() == ["A storm has toppled the tower on the way from Birchover."]
  expect new_ghosts(world).map(it => (it.title(), it.followers)) == [("Birchover’s tower", 425)]
}

test "in another countryside, the news names Ashby and not Foxley" {
  set_time_limit(10m)
  var world = left_alone(7, 9216)
  expect world.take_news() == ["A storm has toppled the tower on the way from Ashby."]
  expect new_ghosts(world).map(ghost => ghost.title()) == ["Ashby’s tower"]
}

test "the news of a tower that leaves no ghost names the flock on whose way it stood" {
  set_time_limit(10m)
  var world = left_alone(3, 5760)
  expect world.take_news() == ["A storm has toppled the tower on the way from Birchover."]
  expect new_ghosts(world).is_empty()
}

test "the news of a thing that has come names the flock on whose way it stands" {
  set_time_limit(10m)
  for (seed, ticks, news) in [
    (1, 1728, "A tower has been built on the way from Ashby."),
    (1, 2880, "A tower has been built on the way from Foxley."),
    (3, 4032, "A flood has left a lake on the way from Elmstead."),
  ] {
    var world = left_alone(seed, ticks)
    expect world.take_news() == [news]
  }
}

test "the news of a thing's going names the same flock as its ghost" (seed: u8) {
  set_time_limit(10m)
  var world = World(seed, birds_per_flock: 6), ghosts_told_of = 0
  world.is_restless = true
  for _ in 0..80 * ticks_per_season {
    before = world.haunting.ghosts.map(ghost => ghost.id)
    world.tick()
    news = world.take_news()
    for ghost in world.haunting.ghosts {
      if before.has(ghost.id) { continue }
      expect news.size == 1 and news[0].contains(ghost.feature.kind.name)
      expect Flock.all.filter(flock => news[0].contains(flock.label)) == [ghost.flock]
      ghosts_told_of += 1
    }
  }

  expect ghosts_told_of > 0
}

test "fog drifts, and stays on the map" {
  var world = World(1, birds_per_flock: 1)
  world.is_restless = true
  for _ in 0..60 {
    before = world.land.features.filter(it => it.kind == :fog)[0].at
    run_seasons(edit world, 1)
    after = world.land.features.filter(it => it.kind == :fog)[0].at
    expect not after.is_within(300, before) and after.x.abs() <= 8400 and after.y.abs() <= 5400
  }
}

test "fog is still on the map after twenty minutes" {
  var world = World(1, birds_per_flock: 1)
  world.is_restless = true
  for _ in 0..100 * ticks_per_season {
    world.tick()
    expect world.land.features.all(it => it.at.x.abs() <= 8400 and it.at.y.abs() <= 5400)
  }
}

test "nature leaves alone what the viewer has placed" {
  var world = World(1, birds_per_flock: 2)
  world.is_restless = true
  world.move(tower_1, Place { x: -4000, y: 900 })
  world.move(fog_4, Place { x: 0, y: -4000 })
  world.add(:lake, Place { x: -3000, y: 2000 })
  placed = world.land.features.filter(feature => [tower_1, fog_4, first_added].has(feature.id))
  run_seasons(edit world, 40)
  expect placed.size == 3 and placed.all(feature => world.land.features.has(feature))
}

test "the land stays as it is unless it's restless" {
  var world = World(1, birds_per_flock: 2)
  before = copy world.land.features
  expect news_of_the_next(edit world, 9).is_empty() and world.land.features == before
}

test "what comes by itself keeps away from the ghosts" (seed: u8) {
  set_time_limit(5m)
  var world = World(seed, birds_per_flock: 3), arrivals_among_ghosts = 0
  run_seasons(edit world, 3)
  clear_the_land(edit world)
  world.is_restless = true
  for _ in 0..13 * ticks_per_season {
    before = world.land.features.map(feature => feature.id)
    world.tick()
    ghosts = world.haunting.ghosts
    for feature in world.land.features {
      if before.has(feature.id) { continue }
      expect not ghosts.any(ghost => ghost.feature.at.is_within(2300, feature.at))
      if not ghosts.is_empty() { arrivals_among_ghosts += 1 }
    }
  }

  expect arrivals_among_ghosts > 0
}
