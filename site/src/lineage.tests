import ./colony { ticks_per_season }
import ./place { Place }
import ./world { World }
import ./world_helpers { Upheaval, bare_world, run_seasons, run_to_end_of }

fn lines_in(world: World) -> List<Line> {
  var lines = List<Line>()
  for perch in 0..world.colony.birds.size {
    if world.line_of(perch) is some(line) { lines.push(line) }
  }

  lines
}

test "as the first season ends, most birds are founders, and ten have been taught" {
  var world = World(1)
  run_to_end_of(edit world, 1)
  lines = lines_in(world)
  expect lines.count(line => line.lessons.is_empty() and line.more == 0) == 2066
  expect lines.count(line => line.lessons.size == 1) == 10 and 2400 - lines.size == 324
}

test "every newcomer has a teacher, so the generations mount up" {
  var world = bare_world(1, birds_per_flock: 20)
  run_seasons(edit world, 10)
  lines = lines_in(world)
  expect lines.size >= 96 and lines.all(line => line.lessons.size >= 2 and line.generation() >= 3)
}

// ## A slow model
// It watches each flight from its first stroke to its end, and never forgets a lesson. Birds are
// known by their rings. `taught` has none for a founder, and `offered` is for those in the air.

data Annals {
  offered: Map<Int, Lesson?> = Map(),
  taught: Map<Int, Lesson?> = Map(),
  wasted_lessons: Int = 0,
}

fn Annals.watch(edit self, colony: Colony) {
  for perch, bird in colony.birds {
    if @taught.has(bird.ring) { continue }
    if bird.memory.route is not none {
      lesson = @offered.get(bird.ring) else panic("it never set out")
      @taught[bird.ring] = lesson.map(it => Lesson { ..it, season: colony.season() })
    } else if bird.memory.flight.track.size == 2 {
      if @offered.get(bird.ring) is some(some(_)) { @wasted_lessons += 1 }
      @offered[bird.ring] = offer_to(perch, colony)
    }
  }
}

fn offer_to(perch: Size, colony: Colony) -> Lesson? {
  partner = colony.birds[try colony.partner(perch)]
  route = try partner.memory.route
  Lesson { teacher: partner.ring, season: 0, landmarks: route.landmarks, energy: route.energy }
}

fn Annals.whole_line(self, ring: Int) -> List<Lesson> {
  var lessons = List<Lesson>(), pupil = ring
  while @taught.get(pupil) is some(some(lesson)) {
    lessons.push(lesson)
    pupil = lesson.teacher
  }

  lessons
}

fn Annals.follow(edit self, edit world: World, ticks: Int) {
  for _ in 0..ticks {
    world.tick()
    @watch(world.colony)
  }

  for perch, bird in world.colony.birds {
    expect (world.line_of(perch) is not none) == @taught.has(bird.ring)
    line = world.line_of(perch) else continue
    whole = @whole_line(bird.ring)
    expect line.lessons.map(it => it.value) == whole[..min(whole.size, 20)]
    expect line.more == max(whole.size - 20, 0) and line.generation() == whole.size + 1
  }
}

type FlockSize = Int where 1 <= it <= 8

data Trial { seed: u8, flock_size: FlockSize, upheavals: [Upheaval; 8] }

test "each line is what the model saw, however the land changes" (trial: Trial) {
  set_time_limit(5m)
  var world = World(trial.seed, birds_per_flock: trial.flock_size), annals = Annals {}
  world.is_restless = true
  for id, change in trial.upheavals {
    world.remove(id)
    world.add(change.kind, change.place())
    annals.follow(edit world, Int(change.ticks))
  }
}

data Errand { x: i8, y: i8, ticks: u8 }

test "each line is what the model saw, wherever newcomers are carried" (
  seed: u8,
  errands: [Errand; 8],
) {
  set_time_limit(5m)
  var world = World(seed, birds_per_flock: 5), annals = Annals {}
  for errand in errands {
    spot = Place { x: Int(errand.x) * 60, y: Int(errand.y) * 40 }
    for perch in 0..world.colony.birds.size {
      if not world.colony.birds[perch].knows_the_way() { world.carry(perch, spot) }
    }

    annals.follow(edit world, Int(errand.ticks))
  }
}

// Dunmere's way round this wall leaves no strokes to spare, and then runs into fog.
test "a flight that doesn't get home teaches nothing" {
  set_time_limit(5m)
  var world = bare_world(1, birds_per_flock: 10), annals = Annals {}
  for k in -2..=2 {
    world.add(:lake, Place { x: 2200, y: 100 + k * 1600 })
    world.add(:fog, Place { x: k.abs() * 900, y: k * 1500 })
  }

  for _ in 0..15 * ticks_per_season { annals.follow(edit world, 1) }
  expect annals.wasted_lessons > 10
}

test "a newcomer that has nobody to follow is a founder, whoever had its perch" {
  var world = World(1, birds_per_flock: 1)
  run_seasons(edit world, 7)
  expect world.colony.birds.all(bird => bird.ring >= 6)
  expect lines_in(world).map(line => line.generation()) == [1, 1, 1, 1, 1, 1]
}

test "a long line keeps its nearest twenty lessons, and counts the rest" {
  set_time_limit(5m)
  var world = World(1, birds_per_flock: 5), annals = Annals {}
  for _ in 0..100 { annals.follow(edit world, ticks_per_season) }
  expect lines_in(world).all(line => line.lessons.size == 20 and line.more > 0)
}
