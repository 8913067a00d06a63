import shading { direction }
import ../place { Place }

const still = Look { seconds: 0, pixel: 10, point: 10, zoom: 1 }

// Runs the lakes' shader on one point, laying each quad over the last as the GPU does.
fn color_of(lakes: [Patch], point: Vec2) -> Rgba {
  var color = transparent
  for lake in lakes {
    over = lake.lake_at(lakes, point, still)
    color = over + color * (1 - over.a)
  }

  color
}

// An id picks a lake's outline.
data Pair { first_id: u8, second_id: u8, bearing: u8 }

// The first is at the origin.
fn Pair.lakes(self, apart: Int) -> List<Patch> {
  second = Place.nearest_to(direction(F32(@bearing) / 40) * F32(apart))
  features: List<Feature> = [
    Feature { id: @first_id, kind: :lake, at: Place { x: 0, y: 0 } },
    Feature { id: @second_id, kind: :lake, at: second },
  ]

  patches(features, :lake)
}

type Overlapping = Int where 0 <= it <= 2000
type Parted = Int where 2400 <= it <= 3000

test "lakes that overlap or touch are one sheet of water" (pair: Pair, apart: Overlapping) {
  lakes = pair.lakes(apart)
  colors = List.filled_by(1001, k => color_of(lakes, lakes[1].at * (F32(k) / 1000)))
  expect colors.all(color => color.a > 0.999 and color.b > 0.1 and color.b > color.g)

  // Nor is there a seam where one gives way to the other.
  for k in 1..colors.size { expect abs(colors[k].b - colors[k - 1].b) < 0.02 }
}

test "there's land between lakes that birds can pass between" (pair: Pair, apart: Parted) {
  lakes = pair.lakes(apart)
  expect color_of(lakes, lakes[1].at / 2).b < 0.03
}
