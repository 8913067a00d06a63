import ../profile { Profile }
import ../world_helpers { run_ticks, run_to_end_of }

// The places that the bars of one color lead to, in order.
fn stops_in(marks: [Mark], color: Rgb) -> List<Vec2> {
  marks.filter(mark => mark.color == color and mark.radius == 0).map(mark => mark.to)
}

fn stops_of(landmarks: [Landmark]) -> List<Vec2> {
  landmarks.map(landmark => landmark.at.point()) + [Vec2.zero()]
}

fn grown_world() -> World {
  var world = World(1, birds_per_flock: 10)
  run_to_end_of(edit world, 15)
  world
}

test "each lesson has its own color, and the older it is, the wider and the farther back" {
  world = grown_world()
  lessons = world.line_of(0)?.lessons else panic("there should be a line")
  marks = lesson_marks(world, 0, none)
  expect lessons.size >= 4
  expect stops_in(marks, remembered)
    == stops_of(world.colony.birds[0].memory.route?.landmarks else [])
  for row, lesson in lessons {
    expect stops_in(marks, color_of_row(row, lessons.size)) == stops_of(lesson.landmarks)
  }

  for k in 1..marks.size {
    expect marks[k].color == marks[k - 1].color or marks[k].half_width < marks[k - 1].half_width
  }
}

test "a chosen lesson is the only one that keeps its color" {
  world = grown_world()
  lessons = world.line_of(0)?.lessons else panic("there should be a line")
  marks = lesson_marks(world, 0, 2)
  for row, lesson in lessons {
    stops = stops_in(marks, color_of_row(row, lessons.size))
    expect stops == (if row == 2 { stops_of(lesson.landmarks) } else { [] })
  }
}

test "a carried bird's green track and its ring of sight begin again where it's put down" {
  var world = grown_world()
  (perch, spot) = (world.colony.outings[0].lead, Place { x: -8400, y: -5400 })
  world.pass_time(0.05)
  world.carry(perch, spot)
  expect marks(world, perch).filter(mark => mark.color == learning)
    == [ring(spot.point(), 400, learning)]

  run_ticks(edit world, 10)
  track = marks(world, perch).filter(mark => mark.color == learning and mark.radius == 0)
  expect track.size == 9 and track[0].from == spot.point()
  expect track.all(mark => (mark.to - mark.from).length() <= 100)
}

test "a partner's route is drawn just when the card names it, and never with a line" {
  world = grown_world()
  var drawn = 0
  for perch in 0..world.colony.birds.size {
    stops = stops_in(marks(world, perch), partners)
    expect stops.is_empty() != Profile.of(world, perch).has_partners_route
    expect stops_in(lesson_marks(world, perch, none), partners).is_empty()
    partner = world.colony.birds[world.colony.partner(perch) else continue]
    route = partner.memory.route else continue
    expect stops == stops_of(route.landmarks)
    drawn += 1
  }

  expect 0 < drawn < world.colony.birds.size
}
