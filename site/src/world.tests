test "a feature can't be put out of reach, and the map holds only so many" {
  var world = World(1, birds_per_flock: 2)
  world.move(0, Place { x: -50_000, y: 100 })
  expect world.land.features[0].at == Place { x: -8400, y: 100 }
  for _ in 0..30 { world.add(:fog, Place { x: 0, y: 90_000 }) }
  expect world.land.features.size == 16 and world.land.features[15].at.y == 5400
}

test "a feature's id is never used again" {
  var world = World(1, birds_per_flock: 2)
  world.remove(4)
  expect world.add(:tower, Place { x: 0, y: 0 }) == 5
  expect world.land.features.map(feature => feature.id) == [0, 1, 2, 3, 5]
}
