// The things that a pigeon can remember. Towers come and go, and the rest are fixed.
import random
import ./place { Place }

pub table LandmarkKind | label: Str {
  oak                  | "Oak"
  copse                | "Copse"
  barn                 | "Barn"
  cottage              | "Cottage"
  haystack             | "Haystack"
  tower                | "Tower"
}

// A bird knows a landmark by its look and its place, so the memory outlasts the thing itself.
pub data Landmark { kind: LandmarkKind, at: Place }

// The countryside reaches this far from the loft, which is past the edge of the map (land.stet).
pub const half_width = 10_000
pub const half_height = 7000

const plot_size = 500
const columns = 2 * half_width / plot_size
const rows = 2 * half_height / plot_size

const common_kinds: List<LandmarkKind> = [
  :oak, :oak, :oak, :copse, :copse, :barn, :cottage, :haystack,
]

// The countryside is cut into square plots, and each has one fixed landmark.
pub type Countryside { pub readonly landmarks: List<Landmark> }
  where landmarks.size == columns * rows

pub fn Countryside.new(seed: Int) -> Countryside {
  var rng = random.new(seed)
  landmarks = List.filled_by(columns * rows, plot => {
    x = plot % columns * plot_size - half_width + 70 + rng.below(plot_size - 140)
    y = plot / columns * plot_size - half_height + 70 + rng.below(plot_size - 140)
    Landmark { kind: common_kinds[rng.below(common_kinds.size)], at: Place { x, y } }
  })

  Countryside { landmarks }
}

// Returns the nearest landmark of the four plots that meet closest to this place.
pub fn Countryside.landmark_near(self, place: Place) -> Landmark {
  claim @landmarks.has(result)

  column = ((place.x + half_width - plot_size / 2) / plot_size).clamp(0, columns - 2)
  row = ((place.y + half_height - plot_size / 2) / plot_size).clamp(0, rows - 2)
  plot = row * columns + column
  north = nearer(place, @landmarks[plot], @landmarks[plot + 1])
  south = nearer(place, @landmarks[plot + columns], @landmarks[plot + columns + 1])
  nearer(place, north, south)
}

fn nearer(place: Place, a: Landmark, b: Landmark) -> Landmark {
  if place.squared_distance(a.at) <= place.squared_distance(b.at) { a } else { b }
}
