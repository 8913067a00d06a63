import shading { vec2 }
import ./colony { ticks_per_season }

test "a profile names the bird's partner, and marks a landmark that has gone" {
  var world = World(1, birds_per_flock: 2)
  world.tick()
  newcomer = Profile.of(world, 0)
  expect newcomer.name == "Alder 0" and newcomer.partner == "Bramble 1" and newcomer.age == 1
  expect newcomer.stops.is_empty() and newcomer.energy is none

  for _ in 0..ticks_per_season { world.tick() }
  expect Profile.of(world, 0).age == 2 and not Profile.of(world, 0).stops.any(stop => stop.is_gone)
  world.remove(0)
  expect Profile.of(world, 0).stops.filter(it => it.is_gone).map(it => it.landmark.kind) == [:tower]
}

test "a press picks the nearest bird, if one is in reach" {
  var world = World(1, birds_per_flock: 2)
  world.tick()
  near_coldwell = Flock.coldwell.site.point() + vec2(300, 0)
  expect bird_near(world, near_coldwell, 20_000) == 4
    and bird_near(world, near_coldwell, 250) is none
}
