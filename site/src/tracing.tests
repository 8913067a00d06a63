import ./profile { Profile }
import ./world_helpers { ghost_called, haunted_world, perch_of, run_to_end_of }

fn trace_of(perch: Size, world: World) -> Trace {
  Trace.of(world, perch) else panic("it has no route")
}

fn trace_a_follower(title: Str, world: World) -> (Profile, Trace) {
  perch = ghost_called(title, world).newest_follower(world.colony) else panic("it has no follower")
  (Profile.of(world, perch), trace_of(perch, world))
}

fn Row.text(self) -> Text { "({@teacher}, {@season}, {@energy}, {@shared})" }

fn Trace.text(self) -> Text { @rows.map(row => row.text()).join(" ") }

// Every ghost that's named, with the row that names it, counting from 1.
fn Trace.marks(self) -> Text {
  var marks = @last_to_know.map(title => "itself: {title}")
  for k, row in @rows {
    marks.append(row.last_to_know.map(title => "{k + 1}: {title}"))
  }

  (marks + @unknown.map(title => "none: {title}")).join(", ")
}

test "a founder's line has no rows, and a bird that has no route has no line" {
  var world = World(1, birds_per_flock: 2)
  expect Trace.of(world, 0) is none
  run_to_end_of(edit world, 1)
  expect Trace.of(world, 0) == Trace { rows: [], more: 0 }
}

test "a row keeps the route that its teacher had then, and a witness is the last to know" {
  set_time_limit(5m)
  var world = haunted_world(1)
  run_to_end_of(edit world, 6)
  ivy = perch_of(3749, world)
  expect Profile.of(world, ivy).name == "Ivy 3749" and Profile.of(world, ivy).flock == :birchover
  expect trace_of(ivy, world).text() == "(Nutmeg 3203, 5, 814, 5) (Nutmeg 622, 3, 772, 6)"
  expect Profile.of(world, perch_of(3203, world)).route?.energy == 680

  lake = ghost_called("Dunmere’s lake", world)
  var witnesses = 0
  for perch, bird in world.colony.birds {
    if not bird.knows_the_way() or not lake.is_followed_by(perch, world.colony) { continue }
    expect trace_of(perch, world).last_to_know.has(lake.title()) == (bird.ring < 4371)
    if bird.ring < 4371 { witnesses += 1 }
  }

  expect witnesses > 200
}

test "a follower's line leads back to the last that knew the lake, until that row is dropped" {
  set_time_limit(10m)
  var world = haunted_world(1)
  run_to_end_of(edit world, 13)
  (thistle, short) = trace_a_follower("Dunmere’s lake", world)
  expect thistle.name == "Thistle 7965" and thistle.route?.stops.size == 20
  expect short.text()
    == "(Mabel 5928, 13, 910, 20) (Acorn 5679, 9, 920, 20) (Mabel 3608, 9, 910, 19) (Kipper 3345, 4, 910, 18) (Clover 1592, 4, 900, 16)"
  expect short.marks() == "3: Dunmere’s lake" and short.more == 0
  expect world.haunting.ghosts.map(ghost => ghost.followers) == [401, 306, 270, 276]

  run_to_end_of(edit world, 40)
  (elder, long) = trace_a_follower("Dunmere’s lake", world)
  expect elder.name == "Elder 20879" and long.rows.size == 16
  expect long.marks() == "14: Dunmere’s lake"
    and long.rows[13].text() == "(Cinder 4265, 9, 900, 18)"
  for perch, bird in world.colony.birds {
    if bird.flock != :elmstead { continue }
    expect Trace.of(world, perch)?.marks().contains("Elmstead’s tower") != true
  }

  run_to_end_of(edit world, 66)
  damson = perch_of(33464, world)
  full = trace_of(damson, world)
  expect Profile.of(world, damson).name == "Damson 33464"
  expect Profile.of(world, damson).flock == :coldwell and full.rows.size == 20 and full.more == 6
  expect full.rows[0].text() == "(Damson 32594, 66, 790, 17)"
  expect full.rows[19].text() == "(Willow 9563, 20, 760, 12)"
  expect full.rows.any(row => row.teacher == "Thistle 21363" and row.season == 43)
  expect full.rows.any(row => row.teacher == "Linnet 20659" and row.season == 41)
  expect world.history.layer_of(43) is not none and world.history.layer_of(41) is none
  expect trace_a_follower("Coldwell’s lake", world).1.marks() == "none: Coldwell’s lake"
}

// This goes by who really was alive, and not by the order of the rings.
test "the one that's marked is the nearest that was alive when the thing went" (seed: u8) {
  set_time_limit(5m)
  var world = haunted_world(seed, birds_per_flock: 15)
  witnesses = Set.of(world.colony.birds.map(bird => name_of(bird.ring)))
  for season in 6..=16 {
    run_to_end_of(edit world, season)
    for perch, bird in world.colony.birds {
      traced = Trace.of(world, perch) else continue
      nearest = traced.rows.find_where(row => witnesses.has(row.teacher))
      who = if witnesses.has(name_of(bird.ring)) {
        "itself"
      } else {
        nearest.map(k => "{k + 1}") else "none"
      }

      bends = world.haunting.ghosts.filter(ghost => {
        ghost.fate is not :straightened(_) and ghost.is_followed_by(perch, world.colony)
      })

      expect traced.marks() == bends.map(ghost => "{who}: {ghost.title()}").join(", ")
    }
  }
}

test "the birds that a ghost counts are the ones that keep off its lake" {
  var world = haunted_world(1, birds_per_flock: 30)
  lake = ghost_called("Dunmere’s lake", world)
  var counted = 0
  for perch, bird in world.colony.birds {
    if not lake.is_followed_by(perch, world.colony) { continue }
    counted += 1
    expect bird.flock == :dunmere
    expect bird.memory.route?.track.any(place => place.is_within(750, lake.feature.at)) != true
  }

  expect counted == lake.followers
}

test "a ghost has no follower to trace if no bird that has a route bends for it" {
  world = haunted_world(1, birds_per_flock: 30)
  lake = ghost_called("Dunmere’s lake", world)
  expect lake.newest_follower(world.colony) is not none
  expect lake.newest_follower(World(1, birds_per_flock: 30).colony) is none
}
