// Who taught whom. This is the viewer's record, and it's kept outside the colony, where no bird can
// read it.
import ./bird { Bird }
import ./colony { Colony, season_at }
import ./landmarks { Landmark }

// Older lessons are only counted, so that a world that's left running doesn't keep growing.
const most_lessons = 20

// The route that a teacher remembered as it set out with a pupil. `teacher` is its ring, and
// `season` is when the pupil got home.
pub data Lesson { teacher: Int, season: Int, landmarks: List<Landmark>, energy: Int }

// A bird's own lesson, then its teacher's, and so on. There were `more` before the last of these. A
// founder, which is any bird that found its first route untaught, has none at all. Lines share
// their lessons, so a retired bird's last as long as they're needed.
pub type Line { pub readonly lessons: List<Frozen<Lesson>> = [], pub readonly more: Int = 0 }
  // It never holds over twenty lessons, and drops none until it has that many.
  claim @lessons.size <= 20 and (@more == 0 or (@more > 0 and @lessons.size == 20))

// A founder is generation 1.
pub fn Line.generation(self) -> Int { 1 + @lessons.size + @more }

fn Line.passed_on(self, take lesson: Lesson) -> Line {
  kept = min(@lessons.size, most_lessons - 1)
  var lessons: List<Frozen<Lesson>> = [Frozen.of(lesson)]
  lessons.extend(@lessons[..kept])
  Line { lessons, more: @more + @lessons.size - kept }
}

// There's a line for each perch. It's the last occupant's until a newcomer has a route.
pub type Lineage { pub readonly lines: List<Line> }

// A line is written as its bird gets its first route, and stays so for as long as that bird lives.
// `before` and `after` are the colony on either side of a tick.
pub spec fn is_true_record(was: Lineage, now: Lineage, before: Colony, after: Colony) -> Bool {
  every perch, bird in before.birds {
    if bird.memory.route is not none {
      identical(now.lines[perch], was.lines[perch])
    } else if after.birds[perch].memory.route is not none {
      is_true_line(now.lines[perch], perch, was, before, after.season())
    }
  }
}

// A pupil has flown all the way home beside its teacher. Its line is that lesson, and then as much
// of the teacher's line as there's room for. Any other bird is a founder.
spec fn is_true_line(line: Line, perch: Size, was: Lineage, colony: Colony, season: Int) -> Bool {
  flight = colony.birds[perch].memory.flight
  if colony.pairs.partners[perch] is some(other)
      and colony.birds[other].memory.route is some(route) {
    (teacher, older) = (colony.birds[other], was.lines[other])
    flight.is_home()
      and teacher.memory.flight.track == flight.track
      and line.lessons.first() is some(lesson)
      and (lesson.teacher, lesson.season) == (teacher.ring, season)
      and lesson.landmarks == route.landmarks
      and lesson.energy == route.energy
      and line.lessons[1..] == older.lessons[..min(older.lessons.size, 19)]
      and line.lessons.size + line.more == older.lessons.size + older.more + 1
  } else {
    line.lessons.is_empty() and line.more == 0
  }
}

pub fn Lineage.new(colony: Colony) -> Lineage {
  Lineage { lines: List.filled(colony.birds.size, Line {}) }
}

// A bird that has no route has no line.
pub fn Lineage.line_of(self, perch: Size, colony: Colony) -> read Line? {
  claim result == (if colony.birds[perch].memory.route is none { none } else { @lines.get(perch) })

  if not colony.birds[perch].knows_the_way() { return none }
  @lines[perch]
}

// This is called before each tick. A newcomer that has flown the whole way is about to take that
// as its first route, and its partner still remembers the route that it set out with.
pub fn Lineage.note_arrivals(edit self, colony: Colony) {
  proved require @lines.size == colony.birds.size
  claim @lines.size == old @lines.size
  claim every perch, bird in colony.birds {
    if is_home_at_last(bird) {
      is_true_line(@lines[perch], perch, old self, colony, 1 + (colony.ticks + 1) / 144)
    } else {
      identical(@lines[perch], (old @lines)[perch])
    }
  }

  for perch, bird in colony.birds {
    if is_home_at_last(bird) { @lines[perch] = @line_for(perch, colony) }
  }
}

fn is_home_at_last(bird: Bird) -> Bool {
  not bird.knows_the_way() and bird.memory.has_flown_the_whole_way()
}

fn Lineage.line_for(self, pupil: Size, colony: Colony) -> Line {
  partner = colony.partner(pupil) else return Line {}
  teacher = colony.birds[partner]
  route = teacher.memory.route else return Line {}
  @lines[partner].passed_on(Lesson {
    teacher: teacher.ring,
    season: season_at(colony.ticks + 1),
    landmarks: route.landmarks,
    energy: route.energy,
  })
}
