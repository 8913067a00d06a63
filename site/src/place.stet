// Places on the map, in whole meters from the loft. x runs east, and y runs south.
import shading { Vec2, vec2 }

// This is far beyond where a bird can get to before it tires.
const farthest = 100_000

pub type Meters = Int where -farthest <= it <= farthest

pub data Place { x: Meters, y: Meters }

pub const loft = Place { x: 0, y: 0 }

pub fn Place.nearest_to(point: Vec2) -> Place {
  Place {
    x: point.x.round().to_int_clamped(-farthest, farthest),
    y: point.y.round().to_int_clamped(-farthest, farthest),
  }
}

// The rules use whole numbers, but steering and drawing are easier with vectors.
pub fn Place.point(self) -> Vec2 { vec2(F32(@x), F32(@y)) }

pub fn Place.squared_distance(self, other: Place) -> Int {
  east = Int(other.x) - @x
  south = Int(other.y) - @y
  east * east + south * south
}

pub fn Place.is_within(self, distance: Meters, other: Place) -> Bool {
  spec east = other.x - @x
  spec south = other.y - @y
  claim result == (east * east + south * south <= distance * distance)

  @squared_distance(other) <= Int(distance) * distance
}

expect Place { x: 10, y: -20 }.is_within(500, Place { x: 310, y: 380 })
expect not Place { x: 10, y: -20 }.is_within(499, Place { x: 310, y: 380 })
expect Place.nearest_to(vec2(1.6, -2.4)) == Place { x: 2, y: -2 }
