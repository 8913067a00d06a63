import shading { direction, vec2 }
import ./land { Feature, FeatureKind }
import ./landmarks { Countryside }
import ./waters { waters_of }

const steady = Whim { foresight: 350, is_lured: false, phase: 0 }
const start = Place { x: 6000, y: 0 }

fn land_with(kind: FeatureKind, x: Int, y: Int) -> Land {
  Land { countryside: Countryside(1), features: [Feature { id: 0, kind, at: Place { x, y } }] }
}

// Steers for the loft from `start`, as a bird that knows the straight way would.
fn fly_home(land: Land, whim: Whim) -> Flight {
  var flight = Flight(start), heading = vec2(-1, 0)
  while not flight.is_home() and flight.track.size < 200 {
    at = flight.place().point()
    wished = wish(land, waters_of(land), flight, heading, Vec2.zero(), whim)
    heading = turn(land, flight.place(), heading, wished)
    flight.advance(Place.nearest_to(at + heading * 90), land, false)
  }

  flight
}

test "a bird flies round a lake that's in its way" {
  land = land_with(:lake, 3000, each(-600, 0, 300))
  flight = fly_home(land, steady)
  expect flight.is_home() and not flight.track.any(place => land.is_under(:lake, place))
}

type Distance = Int where 1000 <= it <= 2600

test "a bird stays dry however near to a shore it starts" (distance: Distance, bearing: i8) {
  lake = Place.nearest_to(start.point() - direction(F32(bearing) / 40) * (F32(distance) + 1))
  land = land_with(:lake, lake.x, lake.y)
  flight = fly_home(land, steady)
  expect flight.is_home() and not flight.track.any(place => land.is_under(:lake, place))
}

test "a bird gets home even if a lake or fog covers either end" {
  expect fly_home(land_with(each(FeatureKind.lake, FeatureKind.fog), each(0, 900, 6000), 0), steady)
    .is_home()
}

test "a tower draws only a bird that's in the mood, and pays it back" {
  land = land_with(:tower, 3500, 1300)
  (plain, lured) = (fly_home(land, steady), fly_home(land, Whim { ..steady, is_lured: true }))
  expect not plain.landmarks.any(it => it.kind == :tower)
  expect lured.landmarks.any(it => it.kind == :tower)
  expect lured.track.size > plain.track.size and lured.energy < plain.energy
}

test "a route leads back to a tower that has gone" {
  route = fly_home(land_with(:tower, 3500, 1300), Whim { ..steady, is_lured: true })
  tower = vec2(3500, 1300)
  expect (crossing(route, tower.length()) - tower).length() < 1
  expect crossing(route, 9000) == start.point() and crossing(route, -50) == Vec2.zero()
}

test "two routes disagree by how far apart they are 300 m ahead" {
  lured = Whim { ..steady, is_lured: true }
  south = fly_home(land_with(:tower, 3500, 1300), lured)
  north = fly_home(land_with(:tower, 3500, -1300), lured)
  at = vec2(vec2(3500, 1300).length() + 300, 0)
  expect (disagreement(south, north, at) - 2600).abs() < 2 and disagreement(south, south, at) == 0
}
