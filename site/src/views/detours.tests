import ../colony { ticks_per_season }
import ../place { Place }
import ../world { World }

const tower_spot = Place { x: -4500, y: 700 }

fn run(edit world: World, ticks: Int) {
  for _ in 0..ticks { world.tick() }
}

fn card_of(title: Str, world: World) -> Text {
  ghost = world.haunting.ghosts.first_where(it => it.title() == title) else panic("no {title}")
  story_of(ghost, world.colony.season())
}

// Ashby's tower goes as season 6 begins. Once it's a tradition, another stands there for a while.
fn after_a_second_tower(ticks: Int) -> World {
  var world = World(1)
  run(edit world, 720)
  world.remove(0)
  run(edit world, 1008)
  world.add(:tower, tower_spot)
  run(edit world, ticks)
  world.remove(5)
  run(edit world, ticks_per_season)
  world
}

test "a tradition's card says that a tower has stood there since, until no bird remembers it" {
  set_time_limit(10m)
  var world = after_a_second_tower(60)
  expect card_of("Ashby’s tower", world)
    == "Gone 8 seasons. A tower has stood here since, and 430 bend for it."
  expect world.haunting.ghosts.map(ghost => ghost.fate) == [Fate.tradition]

  run(edit world, 864)
  expect card_of("Ashby’s tower", world)
    == "Gone 14 seasons. No living bird saw it, yet 340 bend for it."
}

test "a tower that no bird had time to see doesn't change a tradition's card" {
  set_time_limit(10m)
  expect card_of("Ashby’s tower", after_a_second_tower(0))
    == "Gone 8 seasons. No living bird saw it, yet 406 bend for it."
}
