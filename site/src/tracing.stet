// What the viewer is told about a bird's line of teachers.
import fields { Fields }
import ./profile { name_of }
import ./world { World }

// One lesson. `shared` counts the traced bird's landmarks that are on its route, and `last_to_know`
// has the titles of the ghosts that this teacher was the last of the line to know.
pub data Row { teacher: Text, season: Int, energy: Int, shared: Int, last_to_know: List<Text> = [] }

pub Row is Fields

// There were `more` teachers before the rows. Each ghost that the bird bends for is named just
// once: in the bird's own `last_to_know`, in a row's, or else as `unknown`.
pub data Trace {
  rows: List<Row>,
  more: Int,
  last_to_know: List<Text> = [],
  unknown: List<Text> = [],
}

// Returns none if the bird has no route.
pub fn Trace.of(world: World, perch: Size) -> Trace? {
  bird = world.colony.birds[perch]
  route = try bird.memory.route
  line = try world.line_of(perch)
  rows = line.lessons.map(lesson => Row {
    teacher: name_of(lesson.teacher),
    season: lesson.season,
    energy: lesson.energy,
    shared: route.landmarks.count(landmark => lesson.landmarks.has(landmark)),
  })

  var traced = Trace { rows, more: line.more }
  for ghost in world.haunting.ghosts {
    if ghost.fate is :straightened(_) or not ghost.is_followed_by(perch, world.colony) { continue }

    // The nearest that had hatched by then was still alive, since its pupil came later.
    if bird.ring < ghost.first_late_ring {
      traced.last_to_know.push(ghost.title())
    } else if line.lessons.find_where(it => it.teacher < ghost.first_late_ring) is some(row) {
      traced.rows[row].last_to_know.push(ghost.title())
    } else {
      traced.unknown.push(ghost.title())
    }
  }

  traced
}
