// Marks the bird that's being followed: the landmarks that it remembers, joined in order, the
// flight that it's on, and how far it can see.
import shading { Quad, Rgb, Rgba, Vec2, abs, rgb }
import ../land { sight }
import ../world { World }
import ./paint { Look, Sketch, taper }
import ./pigeons

const remembered = rgb(1, 1, 1)
const learning = pigeons.newcomer

// A mark is the outline at `radius` from a line. So it's the line itself if that's 0.0, and a
// circle if the line has no length.
pub data Mark { from: Vec2, to: Vec2, radius: F32, color: Rgb }

fn line(from: Vec2, to: Vec2, color: Rgb) -> Mark { Mark { from, to, radius: 0, color } }

fn ring(at: Vec2, radius: F32, color: Rgb) -> Mark { Mark { from: at, to: at, radius, color } }

pub fn marks(world: World, perch: Size) -> List<Mark> {
  bird = world.colony.birds[perch]
  var marks = List<Mark>()
  if bird.memory.route is some(route) {
    var last = bird.memory.site.point()
    for landmark in route.landmarks {
      marks.push(line(last, landmark.at.point(), remembered))
      last = landmark.at.point()
      marks.push(ring(last, 120, remembered))
    }

    marks.push(line(last, Vec2.zero(), remembered))
  }

  flight = bird.memory.flight
  for k in 2..flight.track.size {
    marks.push(line(flight.track[k - 2].point(), flight.track[k - 1].point(), learning))
  }

  for landmark in flight.landmarks { marks.push(ring(landmark.at.point(), 70, learning)) }
  marks.push(ring(world.position_of(bird), F32(sight), learning))
  marks
}

pub fn Mark.quad(self, look: Look) -> Quad {
  Quad.square(@from.mix(@to, 0.5), (@to - @from).length() / 2 + @radius + look.point * 3)
}

pub fn Mark.color_at(self, point: Vec2, look: Look) -> Rgba {
  // The nudge gives a circle's line a length to divide by.
  distance = abs(taper(point, @from, @to + 0.1, @radius, @radius))
  var sketch = Sketch { blur: look.pixel }
  sketch.fill(distance - look.point * 0.8, @color)
  sketch.color
}
