import ../bird { Flock }
import ../world_helpers { run_ticks }

fn centers_of(flying: [Pigeon], zoom: F32) -> List<Vec2> {
  flying.map(pigeon => pigeon.quad(Look { seconds: 0, pixel: 1, point: 1, zoom }).center)
}

test "a press picks the nearest bird, if one is in reach" {
  var world = World(1, birds_per_flock: 2)
  world.tick()
  flying = in_the_air(world, none)
  near_coldwell = Flock.coldwell.site.point() + vec2(300, 0)
  expect bird_near(flying, 1, near_coldwell, 20_000) == 4
    and bird_near(flying, 1, near_coldwell, 250) is none
}

test "either bird of a pair can be pressed" {
  var world = World(1, birds_per_flock: 2)
  run_ticks(edit world, 10)
  flying = in_the_air(world, each(none, 0, 1))
  ashby = centers_of(flying, 8).filter(point => point.x < -6000)
  expect ashby.map(point => bird_near(flying, 8, point, 75)) == [0, 1]
}

type Zoom = Int where 1 <= it <= 8

test "a press on any bird that's drawn picks that bird" (seed: u8, ticks: u8, zoom: Zoom) {
  var world = World(seed, birds_per_flock: 10)
  for _ in 0..=Int(ticks) { world.tick() }
  colony = world.colony
  perches = colony.outings.flat_map(
    it => [some(it.lead), colony.partner(it.lead)].filter_map(perch => perch)
  )
  flying = in_the_air(world, none)
  drawn = centers_of(flying, F32(zoom))
  for point in drawn {
    picked = bird_near(flying, F32(zoom), point, 75) else panic("there's a bird here")

    // Birds that have just set out can be on top of each other.
    expect drawn[perches.find(picked) else panic("it isn't flying")] == point
  }
}
