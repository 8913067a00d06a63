// What whole flocks make of several lakes. These judge by the tracks that the birds remember.
import shading { Vec2, direction, saturate, vec2 }
import ./bird { Flock }
import ./colony { Temperament, ticks_per_season }
import ./flight { Flight }
import ./place { Place }
import ./world { World }
import ./world_helpers {
  bare_world, clear_the_land, first_added, fog_4, lake_2, lake_5, run_seasons, second_added,
}

fn routes_of(flock: Flock, world: World) -> List<Flight> {
  world.colony.birds.filter_map(bird => if bird.flock == flock { bird.memory.route } else { none })
}

// A route is wet if over 200 m of it is over water, and a stroke is 90 m.
fn wet_routes(flock: Flock, world: World) -> Int {
  lakes = world.land.features.filter(it => it.kind == :lake)
  routes_of(flock, world).count(route => {
    route.track.count(place => lakes.any(lake => place.is_within(1000, lake.at))) * 90 > 200
  })
}

fn is_mostly_dry(flock: Flock, world: World) -> Bool {
  wet_routes(flock, world) * 10 <= routes_of(flock, world).size
}

// ## At full size, in the first countryside

// The land is bare until these lakes come, as season 6 begins. They then stand for twelve seasons.
fn after_twelve_seasons(lakes: [(Int, Int)]) -> World {
  var world = bare_world(1)
  run_seasons(edit world, 5)
  for (x, y) in lakes { world.add(:lake, Place { x, y }) }
  run_seasons(edit world, 5)
  for _ in 6..=12 {
    run_seasons(edit world, 1)
    for flock in Flock.all { expect routes_of(flock, world).size >= 300 }
  }

  world
}

test "birds go round two lakes that overlap, and hand the bend down once they've gone" {
  set_time_limit(5m)
  var world = after_twelve_seasons([(4000, -700), (4000, 1100)])
  expect is_mostly_dry(:dunmere, world)

  for id in [first_added, second_added] { world.remove(id) }
  expect world.haunting.ghosts.any(it => it.title() == "Dunmere’s lake" and it.followers >= 150)
  run_seasons(edit world, 7)
  expect world.haunting.ghosts.any(it => it.fate == :tradition and it.followers >= 100)
}

test "birds go round two lakes that overlap by more, or only just touch" {
  set_time_limit(5m)
  (north, south) = each((-500, 900), (-800, 1200))
  expect is_mostly_dry(:dunmere, after_twelve_seasons([(4000, north), (4000, south)]))
}

test "birds go round three lakes in a row" {
  set_time_limit(5m)
  expect is_mostly_dry(:dunmere, after_twelve_seasons([(4000, -1600), (4000, 200), (4000, 2000)]))
}

test "birds go round a cup that opens toward them" {
  set_time_limit(5m)
  expect is_mostly_dry(:dunmere, after_twelve_seasons([(3500, 200), (4700, 1500), (4700, -1100)]))
}

test "birds pass between two lakes whose shores are 600 m apart" {
  set_time_limit(5m)
  world = after_twelve_seasons([(4000, -1100), (4000, 1500)])
  expect is_mostly_dry(:dunmere, world)

  (routes, gap) = (routes_of(:dunmere, world), Place { x: 4000, y: 200 })
  expect routes.count(route => route.track.any(it => it.is_within(300, gap))) * 2 > routes.size
}

test "birds take the near end of a wall that runs on behind the loft" {
  set_time_limit(5m)
  world = after_twelve_seasons([(-3899, -2792), (-2210, -2027), (-520, -1263), (1169, -498)])
  expect wet_routes(:dunmere, world) == 0 and wet_routes(:elmstead, world) == 0
}

test "birds turn early for a wall that they can only just get round" {
  set_time_limit(5m)
  expect is_mostly_dry(
    :dunmere,
    after_twelve_seasons(List.filled_by(4, k => (2000, k * 1800 - 2500))),
  )
}

test "birds go round a wall whose shore is just ahead of their release site" {
  set_time_limit(5m)
  expect is_mostly_dry(:dunmere, after_twelve_seasons([(6850, 350), (6850, 2000)]))
}

test "birds come in by the mouth of a horseshoe round the loft" {
  set_time_limit(5m)
  world = after_twelve_seasons([
    (-1466, 1641), (-2200, 51), (-1540, -1571), (90, -2198), (1664, -1439), (2186, 247),
    (1324, 1757),
  ])
  expect is_mostly_dry(:elmstead, world) and is_mostly_dry(:foxley, world)
}

test "birds cross a moat round the loft, and get home" {
  set_time_limit(5m)
  world = after_twelve_seasons([(1300, 0), (0, 1300), (-1300, 0), (0, -1300)])
  for flock in Flock.all {
    expect wet_routes(flock, world) == routes_of(flock, world).size
  }
}

test "birds get home past a row of lakes right across the map" {
  set_time_limit(5m)
  world = after_twelve_seasons(List.filled_by(7, k => (3000, k * 1800 - 5400)))
  expect wet_routes(:dunmere, world) == routes_of(:dunmere, world).size
}

// ## Anywhere, in any countryside

type Length = Int where 2 <= it <= 8
type Spacing = Int where 1400 <= it <= 2200

// A row of lakes, which makes a wall, a cup or a ring according to how much it curls.
data Chain { length: Length, spacing: Spacing, bearing: i8, curl: i8 }

fn Chain.lakes(self, middle: Vec2) -> List<Place> {
  var points: List<Vec2> = [Vec2.zero()]
  for k in 1..@length {
    angle = F32(@bearing) / 40 + F32(@curl) / 90 * F32(k)
    points.push(points[k - 1] + direction(angle) * F32(@spacing))
  }

  var sum = Vec2.zero()
  for point in points { sum += point }
  points.map(point => Place.nearest_to(point - sum / F32(@length) + middle))
}

data Flood { chain: Chain, east: i8, south: i8 }

// `keeps_towers` leaves the opening towers standing, and so has room for two lakes fewer.
data Trial { seed: u8, floods: [Flood; 2], keeps_towers: Bool, is_touchy: Bool }

test "no arrangement of lakes strands a bird, or leaves a flock short of routes" (trial: Trial) {
  set_time_limit(10m)
  var world = World(trial.seed)
  for id in [lake_2, fog_4, lake_5] { world.remove(id) }
  if not trial.keeps_towers { clear_the_land(edit world) }
  if trial.is_touchy {
    world.set_temperament(Temperament { daring: 0.5, tolerance: 100 })
  }

  run_seasons(edit world, 1)
  for flood in trial.floods {
    middle = vec2(F32(flood.east) * 60, F32(flood.south) * 40)
    for lake in flood.chain.lakes(middle) { world.add(:lake, lake) }
  }

  for _ in 0..6 * ticks_per_season {
    world.tick()
    expect world.colony.birds.all(
      it => it.memory.flight.track.size <= 140 or it.memory.flight.is_home()
    )
  }

  for flock in Flock.all { expect routes_of(flock, world).size >= 300 }
}

fn is_well_clear(from: Vec2, to: Vec2, lakes: [Place]) -> Bool {
  lakes.all(lake => {
    along = saturate((lake.point() - from).dot(to - from) / max((to - from).length_squared(), 1))
    (from.mix(to, along) - lake.point()).length() > 1200
  })
}

// There's a way home of under 11 km that has just one turn, and keeps 200 m off the water.
fn has_a_plain_dry_way(flock: Flock, lakes: [Place]) -> Bool {
  site = flock.site.point()
  for x in -10_000..=10_000 by 200 {
    for y in -8000..=8000 by 200 {
      turn = Place { x, y }.point()
      if (turn - site).length() + turn.length() >= 11_000 { continue }
      if is_well_clear(site, turn, lakes) and is_well_clear(turn, Vec2.zero(), lakes) {
        return true
      }
    }
  }

  false
}

fn expect_dry_where_plain(seed: Int, lakes: [Place]) {
  var world = bare_world(seed, birds_per_flock: 60)
  run_seasons(edit world, 3)
  for lake in lakes { world.add(:lake, lake) }
  run_seasons(edit world, 8)

  // A lake that was off the map has been moved onto it.
  standing = world.land.features.map(lake => lake.at)
  for flock in Flock.all {
    expect routes_of(flock, world).size > 30
    if has_a_plain_dry_way(flock, standing) { expect is_mostly_dry(flock, world) }
  }
}

type Percent = Int where 35 <= it <= 70

// A chain of lakes lies partway `along` a flock's straight way home.
data Barrier { chain: Chain, flock: Flock, along: Percent }

test "a flock keeps off the water if it has a plain dry way home" (seed: u8, barrier: Barrier) {
  set_time_limit(10m)
  middle = barrier.flock.site.point() * (F32(barrier.along) / 100)
  expect_dry_where_plain(seed, barrier.chain.lakes(middle))
}

type Radius = Int where 2000 <= it <= 3200
type Gap = Int where 450 <= it <= 1800

// Twelve lakes stand round the loft, and leave a `gap` between two shores.
data Moat { radius: Radius, gap: Gap, bearing: i8 }

test "a flock finds a gap in a moat if there's a plain dry way through it" (seed: u8, moat: Moat) {
  set_time_limit(10m)
  span = 6.283 - 2 * (F32(1000 + moat.gap / 2) / F32(moat.radius)).asin()
  lakes = List.filled_by(
    12,
    k => Place.nearest_to(
      direction(F32(moat.bearing) / 40 + span * F32(k) / 11) * F32(moat.radius)
    ),
  )
  expect_dry_where_plain(seed, lakes)
}
