// Marks the bird that's being followed: the landmarks that it remembers, joined in order, its
// partner's, the flight that it's on, and how far it can see. Or else, the lessons of its teachers.
import shading { Quad, Rgb, Rgba, Vec2, abs, rgb }
import ../bird { Bird }
import ../colony { Colony }
import ../land { sight }
import ../landmarks { Landmark }
import ../place { Place }
import ../world { World }
import ./flight_lines
import ./paint { Look, Sketch, taper }
import ./pigeons

const remembered = rgb(1, 1, 1)
const learning = pigeons.newcomer

// The bird's card calls this pink.
const partners = rgb(1, 0.03, 0.5)

const fine: F32 = 0.8

// A mark is the outline at `radius` from a straight bar. So it's the bar itself if that's 0.0, and
// a circle if the bar has no length. `half_width` is in CSS pixels, on a map of the usual size.
pub data Mark { from: Vec2, to: Vec2, radius: F32, color: Rgb, half_width: F32 = fine }

fn bar(from: Vec2, to: Vec2, color: Rgb) -> Mark { Mark { from, to, radius: 0, color } }

fn ring(at: Vec2, radius: F32, color: Rgb) -> Mark { Mark { from: at, to: at, radius, color } }

// Joins a route's landmarks in order, from the release site to the loft.
fn way_home(site: Place, landmarks: [Landmark], color: Rgb, half_width: F32) -> List<Mark> {
  stops = [site.point()] + landmarks.map(it => it.at.point()) + [Vec2.zero()]
  List.filled_by(stops.size - 1, k => Mark { ..bar(stops[k], stops[k + 1], color), half_width })
}

fn own_route(bird: Bird) -> List<Mark> {
  route = bird.memory.route else return []
  way_home(bird.memory.site, route.landmarks, remembered, fine)
    + route.landmarks.map(it => ring(it.at.point(), 120, remembered))
}

// It's wider than the bird's own, so it shows where they agree, and has a dark edge to set it off
// from the flight lines.
fn partners_route(colony: Colony, perch: Size) -> List<Mark> {
  partner = colony.birds[colony.partner(perch) else return []]
  route = partner.memory.route else return []
  way_home(partner.memory.site, route.landmarks, paint.dusk, 4)
    + way_home(partner.memory.site, route.landmarks, partners, 2.8)
}

pub fn marks(world: World, perch: Size) -> List<Mark> {
  bird = world.colony.birds[perch]
  var marks = partners_route(world.colony, perch) + own_route(bird)
  flight = bird.memory.flight
  for k in 2..flight.track.size {
    marks.push(bar(flight.track[k - 2].point(), flight.track[k - 1].point(), learning))
  }

  for landmark in flight.landmarks { marks.push(ring(landmark.at.point(), 70, learning)) }
  marks.push(ring(world.position_of(bird), F32(sight), learning))
  marks
}

// However many `rows` a line of teachers has, they run from gold to blue.
pub fn color_of_row(row: Int, rows: Int) -> Rgb {
  flight_lines.color_of(0.8 * F32(row) / F32(max(rows - 1, 1)))
}

// Lessons mostly share their landmarks, so each older one is wider, and shows round the newer ones.
pub fn lesson_marks(world: World, perch: Size, chosen_row: Int?) -> List<Mark> {
  bird = world.colony.birds[perch]
  lessons = world.line_of(perch)?.lessons else return []
  widening = min(1.2, 5 / F32(max(lessons.size, 1)))
  dimming: F32 = if chosen_row is none { 1 } else { 0.08 }
  var marks = List<Mark>()
  for row, lesson in reverse lessons {
    color = color_of_row(row, lessons.size) * dimming
    marks.append(way_home(bird.memory.site, lesson.landmarks, color, 2 + widening * F32(row)))
  }

  if chosen_row is some(row) {
    color = color_of_row(row, lessons.size)
    marks.append(way_home(bird.memory.site, lessons[row].landmarks, color, 5))
  }

  marks + own_route(bird)
}

pub fn Mark.quad(self, look: Look) -> Quad {
  margin = @radius + look.point * (@half_width + 2.2)
  Quad.square(@from.mix(@to, 0.5), (@to - @from).length() / 2 + margin)
}

pub fn Mark.color_at(self, point: Vec2, look: Look) -> Rgba {
  // The nudge gives a circle's bar a length to divide by.
  distance = abs(taper(point, @from, @to + 0.1, @radius, @radius))

  // On a small map, a wide mark would hide its own bends.
  half_width = max(look.point * fine, min(look.point, 22) * @half_width)
  var sketch = Sketch { blur: look.pixel }
  sketch.fill(distance - half_width, @color)
  sketch.color
}
