import random
import ./place { loft }

const spot = Place { x: 3000, y: -1000 }

fn land_with(kinds: [FeatureKind]) -> Land {
  features = kinds.map(kind => Feature { id: Int(kind), kind, at: spot })
  Land { countryside: Countryside(1), features }
}

test "every fixed landmark is noticed from right above it" {
  land = land_with([])
  expect land.countryside.landmarks.all(landmark => land.landmark_seen(landmark.at) == landmark)
}

test "a tower is noticed from 400 m away, and no farther" {
  land = land_with([:tower])
  expect land.landmark_seen(Place { x: 3400, y: -1000 }) == Landmark { kind: :tower, at: spot }
  expect land.landmark_seen(Place { x: 3401, y: -1000 })?.kind != :tower
}

test "fog hides landmarks, and a lake drowns them" {
  expect land_with([]).landmark_seen(spot) is not none
  expect land_with([:fog, :tower]).landmark_seen(spot) is none
  expect land_with([:lake]).landmark_seen(spot) is none
}

test "a tower that's lost in fog hides nothing that stands in clear air" {
  var land = land_with([])
  copse = land.countryside.landmark_near(spot)
  hidden = Feature { id: 0, kind: :tower, at: Place { x: copse.at.x + 300, y: copse.at.y } }
  fog = Feature { id: 1, kind: :fog, at: Place { x: copse.at.x + 1400, y: copse.at.y } }
  land.features = [hidden, fog]
  expect land.landmark_seen(copse.at) == copse

  clear = Feature { id: 2, kind: :tower, at: Place { x: copse.at.x - 300, y: copse.at.y } }
  land.features.push(clear)
  expect land.landmark_seen(copse.at) == Landmark { kind: :tower, at: clear.at }
}

test "a tower makes flying cheaper, and water, fog and solitude make it dearer" {
  expect land_with([]).effort(spot, false) == 10
  expect land_with([]).effort(spot, true) == 12
  expect land_with([:tower]).effort(spot, false) == 2
  expect land_with([:lake]).effort(spot, false) == 30
  expect land_with([:fog]).effort(spot, false) == 16
  expect land_with([:tower, :lake, :fog]).effort(loft, false) == 10
}

test "a tower's warm air reaches 800 m, a lake 1,000 m and fog 1,200 m" {
  (kind, reach) = each((FeatureKind.tower, 800), (FeatureKind.lake, 1000), (FeatureKind.fog, 1200))
  expect land_with([kind]).is_under(kind, Place { x: 3000 + reach, y: -1000 })
  expect not land_with([kind]).is_under(kind, Place { x: 3001 + reach, y: -1000 })
}

// Only four plots are searched, and a landmark in any other is at least 320 m away.
test "the closest fixed landmark is found, if it's within 300 m" (seed: u8) {
  countryside = Countryside(seed)
  var rng = random.new(seed)
  for _ in 0..50 {
    from = Place { x: rng.between(-10_300, 10_300), y: rng.between(-7300, 7300) }
    least = countryside.landmarks.map(it => it.at.squared_distance(from)).min() else 0
    found = countryside.landmark_near(from).at.squared_distance(from)
    expect found == least or least > 300 * 300
  }
}
