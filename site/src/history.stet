// The flight lines of recent seasons. A few birds carry loggers, as they would in a field study,
// and each season's tracks make one layer.
import shading { Vec2 }
import ./bird { Bird }
import ./colony { Colony }
import ./land { Feature, Land }

pub const most_layers = 24

// The bird on every so many perches carries a logger.
const logger_spacing = 15

// Two strokes of one bird's track.
pub data Segment { from: Vec2, to: Vec2 }

// `features` are those that stood as the season ended.
pub data Layer { season: Int, segments: List<Segment> = [], features: List<Feature> = [] }

// The layers run from the oldest to the present season's.
pub type History { pub readonly layers: List<Layer> } where 1 <= layers.size <= most_layers

pub fn History.new() -> History { History { layers: [Layer { season: 1 }] } }

// This is called after each tick.
pub fn History.record(edit self, colony: Colony, land: Land) {
  if @layers[@layers.size - 1].season != colony.season() { @begin(colony.season()) }
  edit layer = @layers[@layers.size - 1]
  layer.features = land.features
  for perch in 0..colony.birds.size by logger_spacing {
    if latest_segment(colony.birds[perch]) is some(segment) { layer.segments.push(segment) }
  }
}

fn History.begin(edit self, season: Int) {
  if @layers.size == most_layers { _ = @layers.remove(0) }
  @layers.push(Layer { season })
}

// A bird is drawn a stroke behind where it is, so its flight line stops there too.
fn latest_segment(bird: Bird) -> Segment? {
  track = bird.memory.flight.track
  if track.size < 4 or track.size % 2 == 1 { return none }
  Segment { from: track[track.size - 4].point(), to: track[track.size - 2].point() }
}

pub fn History.layer_of(self, season: Int) -> read Layer? {
  @layers.get(season - @layers[0].season)
}
