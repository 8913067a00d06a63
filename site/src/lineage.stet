// Who taught whom. This is the viewer's record, and it's kept outside the colony, where no bird can
// read it.
import ./bird { Bird }
import ./colony { Colony, season_at }
import ./landmarks { Landmark }

// Older lessons are only counted, so that a world that's left running doesn't keep growing.
const most_lessons = 20

// The route that a teacher remembered as it set out with a pupil. `teacher` is its ring, and
// `season` is when the pupil got home.
pub data Lesson { teacher: Int, season: Int, landmarks: List<Landmark>, energy: Int }

// A bird's own lesson, then its teacher's, and so on. There were `more` before the last of these. A
// founder has none at all. Lines share their lessons, so a retired bird's last as long as they're
// needed.
pub type Line { pub readonly lessons: List<Frozen<Lesson>> = [], pub readonly more: Int = 0 }

// A founder is generation 1.
pub fn Line.generation(self) -> Int { 1 + @lessons.size + @more }

fn Line.passed_on(self, take lesson: Lesson) -> Line {
  kept = min(@lessons.size, most_lessons - 1)
  var lessons: List<Frozen<Lesson>> = [Frozen.of(lesson)]
  lessons.extend(@lessons[..kept])
  Line { lessons, more: @more + @lessons.size - kept }
}

// There's a line for each perch. It's the last occupant's until a newcomer has a route.
pub type Lineage { lines: List<Line> }

pub fn Lineage.new(colony: Colony) -> Lineage {
  Lineage { lines: List.filled(colony.birds.size, Line {}) }
}

// A bird that has no route has no line.
pub fn Lineage.line_of(self, perch: Size, colony: Colony) -> read Line? {
  if not colony.birds[perch].knows_the_way() { return none }
  @lines[perch]
}

// This is called before each tick. A newcomer that has reached the loft is about to take its flight
// as its first route, and its partner still remembers the route that it set out with.
pub fn Lineage.note_arrivals(edit self, colony: Colony) {
  for perch, bird in colony.birds {
    if is_home_at_last(bird) { @lines[perch] = @line_for(perch, colony) }
  }
}

fn is_home_at_last(bird: Bird) -> Bool { not bird.knows_the_way() and bird.memory.flight.is_home() }

fn Lineage.line_for(self, pupil: Size, colony: Colony) -> Line {
  partner = colony.partner(pupil) else return Line {}
  teacher = colony.birds[partner]
  route = teacher.memory.route else return Line {}
  @lines[partner].passed_on(Lesson {
    teacher: teacher.ring,
    season: season_at(colony.ticks + 1),
    landmarks: route.landmarks,
    energy: route.energy,
  })
}
