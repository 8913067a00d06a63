import ../colony { ticks_per_season }
import ../place { Place }
import ../world { World }
import ../world_helpers {
  first_added, ghost_called, lake_5, run_seasons, run_ticks, tower_1, tower_spot,
}

fn card_of(title: Str, world: World) -> Text {
  story_of(ghost_called(title, world), world.colony.season())
}

test "a tower that's moved 800 m leaves no ghost, and one that's moved 801 m leaves one at once" {
  set_time_limit(10m)
  var nudged = World(1)
  run_seasons(edit nudged, 5)
  var moved = copy nudged
  nudged.move(tower_1, Place { x: -4500, y: 1500 })
  expect nudged.haunting.ghosts.is_empty()

  moved.move(tower_1, Place { x: -4500, y: 1501 })
  ghosts = copy moved.haunting.ghosts
  expect ghosts.map(ghost => ghost.feature.at) == [tower_spot]
  expect card_of("Ashby’s tower", moved) == "It has just gone, and 582 birds still bend for it."
  moved.remove(tower_1)
  expect moved.haunting.ghosts == ghosts
}

// Ashby's tower goes as season 6 begins. Once it's a tradition, another stands there for a while.
fn after_a_second_tower(ticks: Int) -> World {
  var world = World(1)
  run_seasons(edit world, 5)
  world.remove(tower_1)
  run_seasons(edit world, 7)
  world.add(:tower, tower_spot)
  run_ticks(edit world, ticks)
  world.remove(first_added)
  run_seasons(edit world, 1)
  world
}

test "a tradition's card says that a tower has stood there since, until no bird remembers it" {
  set_time_limit(10m)
  var world = after_a_second_tower(60)
  expect card_of("Ashby’s tower", world)
    == "Gone 8 seasons. A tower has stood here since, and 430 bend for it."
  expect world.haunting.ghosts.map(ghost => ghost.fate) == [Fate.tradition]

  run_seasons(edit world, 6)
  expect card_of("Ashby’s tower", world)
    == "Gone 14 seasons. No living bird saw it, yet 340 bend for it."
}

test "a tower that no bird had time to see doesn't change a tradition's card" {
  set_time_limit(10m)
  expect card_of("Ashby’s tower", after_a_second_tower(0))
    == "Gone 8 seasons. No living bird saw it, yet 406 bend for it."
}

fn has_a_tower_near(spot: Place, world: World) -> Bool {
  world.colony.birds.any(bird => {
    route = bird.memory.route else return false
    route.landmarks.any(it => it.kind == :tower and it.at.is_within(800, spot))
  })
}

// A tower stands some way `east` and `south` of a tradition, in units of 7 m.
data Visit { east: i8, south: i8, ticks: u8 }

test "a tradition's card agrees with the routes of the living birds" (is_lake: Bool, visit: Visit) {
  set_time_limit(10m)
  spot = if is_lake { Place { x: 4300, y: 500 } } else { tower_spot }
  var world = World(1, birds_per_flock: 20)
  run_seasons(edit world, 5)
  world.remove(if is_lake { lake_5 } else { tower_1 })
  run_seasons(edit world, 7)
  world.add(:tower, Place { x: spot.x + Int(visit.east) * 7, y: spot.y + Int(visit.south) * 7 })

  // The count may be up to 24 ticks old, and so may the words.
  var is_known = false, steady_for = 24
  for tick in 0..7 * ticks_per_season {
    if tick == visit.ticks { world.remove(first_added) }
    world.tick()
    was_known = replace(edit is_known, has_a_tower_near(spot, world))
    steady_for = if is_known == was_known { steady_for + 1 } else { 1 }
    if steady_for < 24 { continue }
    for ghost in world.haunting.ghosts.filter(
      it => it.fate == :tradition and it.feature.at == spot
    ) {
      words = if is_known and not is_lake {
        "A tower has stood here since, and"
      } else {
        "No living bird saw it, yet"
      }

      expect story_of(ghost, world.colony.season())
        .ends_with(". {words} {ghost.followers} bend for it.")
    }
  }
}
