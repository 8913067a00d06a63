import ./world_helpers { run_seasons, tower_1 }

fn route_of(world: World) -> Route { Profile.of(world, 0).route else panic("it has no route") }

test "a profile names the bird's partner, and marks a landmark that has gone" {
  var world = World(1, birds_per_flock: 2)
  world.tick()
  newcomer = Profile.of(world, 0)
  expect newcomer.name == "Alder 0" and newcomer.partner == "Bramble 1" and newcomer.age == 1
  expect newcomer.route is none

  run_seasons(edit world, 1)
  expect Profile.of(world, 0).age == 2 and not route_of(world).stops.any(stop => stop.is_gone)
  world.remove(tower_1)
  expect route_of(world).stops.filter(it => it.is_gone).map(it => it.landmark.kind) == [:tower]
}

test "a profile lists the route's landmarks in order, and marks those that are under water" {
  var world = World(1, birds_per_flock: 2)
  run_seasons(edit world, 1)
  route = copy world.colony.birds[0].memory.route else panic("there should be a route")
  flooded = route.landmarks[0]
  world.add(:lake, flooded.at)

  shown = route_of(world)
  expect shown.stops.map(stop => stop.landmark) == route.landmarks
  expect shown.energy == route.energy and shown.stops[0].is_gone
  expect shown.stops.all(stop => stop.is_gone == stop.landmark.at.is_within(1000, flooded.at))
}

test "a profile names a teacher once the flight with it is over, and not before" {
  var world = World(1, birds_per_flock: 5)
  while world.colony.birds[4].ring == 4 or world.colony.partner(4) is none { world.tick() }
  pupil = Profile.of(world, 4)
  expect pupil.teacher is none and pupil.partner is not none

  while not world.colony.birds[4].knows_the_way() { world.tick() }
  expect Profile.of(world, 4).teacher == pupil.partner and Profile.of(world, 4).generation == 2
}
