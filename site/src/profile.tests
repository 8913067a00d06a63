import shading { vec2 }
import ./colony { ticks_per_season }
import ./draw/paint { Look }
import ./draw/pigeons

test "a profile names the bird's partner, and marks a landmark that has gone" {
  var world = World(1, birds_per_flock: 2)
  world.tick()
  newcomer = Profile.of(world, 0)
  expect newcomer.name == "Alder 0" and newcomer.partner == "Bramble 1" and newcomer.age == 1
  expect newcomer.stops.is_empty() and newcomer.energy is none

  for _ in 0..ticks_per_season { world.tick() }
  expect Profile.of(world, 0).age == 2 and not Profile.of(world, 0).stops.any(stop => stop.is_gone)
  world.remove(0)
  expect Profile.of(world, 0).stops.filter(it => it.is_gone).map(it => it.landmark.kind) == [:tower]
}

test "a press picks the nearest bird, if one is in reach" {
  var world = World(1, birds_per_flock: 2)
  world.tick()
  near_coldwell = Flock.coldwell.site.point() + vec2(300, 0)
  expect bird_near(world, near_coldwell, 20_000) == 4
    and bird_near(world, near_coldwell, 250) is none
}

test "either bird of a pair can be pressed" {
  var world = World(1, birds_per_flock: 2)
  for _ in 0..10 { world.tick() }
  look = Look { seconds: 0, pixel: 2.5, point: 2.5, zoom: 8 }
  ashby = pigeons.in_the_air(world, none)[..2].map(pigeon => pigeon.quad(look).center)
  expect ashby.map(point => bird_near(world, point, 75)) == [0, 1]
}

type Zoom = Int where 1 <= it <= 8

test "a press on any bird that's drawn picks that bird" (seed: u8, ticks: u8, zoom: Zoom) {
  var world = World(seed, birds_per_flock: 10)
  for _ in 0..=Int(ticks) { world.tick() }
  colony = world.colony
  perches = colony.outings.flat_map(
    it => [some(it.lead), colony.partner(it.lead)].filter_map(perch => perch)
  )
  look = Look { seconds: 0, pixel: 1, point: 1, zoom: F32(zoom) }
  drawn = pigeons.in_the_air(world, none).map(pigeon => pigeon.quad(look).center)
  for point in drawn {
    picked = bird_near(world, point, 75) else panic("there's a bird here")

    // Birds that have just set out can be on top of each other.
    expect drawn[perches.find(picked) else panic("it isn't flying")] == point
  }
}

test "a profile lists the route's landmarks in order, and marks those that are under water" {
  var world = World(1, birds_per_flock: 2)
  for _ in 0..ticks_per_season { world.tick() }
  route = copy world.colony.birds[0].memory.route else panic("there should be a route")
  flooded = route.landmarks[0]
  world.add(:lake, flooded.at)

  profile = Profile.of(world, 0)
  expect profile.stops.map(stop => stop.landmark) == route.landmarks
  expect profile.energy == route.energy and profile.stops[0].is_gone
  expect profile.stops.all(stop => stop.is_gone == stop.landmark.at.is_within(1000, flooded.at))
}
