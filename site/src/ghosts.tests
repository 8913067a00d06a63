// These run whole worlds, so they test anchors.stet and haunting.stet too.
import ./bird { Bird }
import ./colony { Temperament, ticks_per_season }
import ./land { FeatureKind }
import ./place { Meters, Place }
import ./referee { lives_in }
import ./world { World }
import ./world_helpers {
  bare_world, first_added, haunted_world, lake_2, run_seasons, run_ticks, run_to_end_of,
  second_added, tower_1, tower_3, tower_spot,
}

const lake_spot = Place { x: 4300, y: 750 }

// A world in which the birds have had five seasons to get used to one feature, the first added.
fn settled_world(kind: FeatureKind, at: Place) -> World {
  var world = bare_world(1, birds_per_flock: 30)
  world.add(kind, at)
  run_seasons(edit world, 5)
  world
}

fn only_ghost(world: World) -> Ghost {
  [ghost] = world.haunting.ghosts else panic("there should be one ghost")
  ghost
}

fn followers_of(feature: Feature, old_ways: Ways, world: World) -> Int {
  Flock.all.sum(flock => old_ways.followers(feature, flock, world.colony))
}

fn knows_a_tower(bird: Bird) -> Bool {
  bird.memory.route?.landmarks.any(landmark => landmark.kind == :tower) == true
}

test "a bend outlives the tower that caused it, and every bird that saw the tower" {
  var world = settled_world(:tower, tower_spot)
  world.remove(first_added)
  expect only_ghost(world).title() == "Ashby’s tower"

  run_seasons(edit world, 4)
  expect only_ghost(world).fate == :remembered and world.colony.birds.any(knows_a_tower)

  run_seasons(edit world, 4)
  ghost = only_ghost(world)
  expect ghost.fate == :tradition and not world.colony.birds.any(knows_a_tower)
  expect ghost.followers * 2 > ghost.first_followers
}

test "birds go on flying round a lake that dried up before they hatched" {
  var world = settled_world(:lake, lake_spot)
  world.remove(first_added)
  run_seasons(edit world, 12)
  ghost = only_ghost(world)
  expect ghost.title() == "Dunmere’s lake" and ghost.fate == :tradition and ghost.followers > 15
}

test "few birds bend at those spots if nothing was ever there" {
  var world = bare_world(1, birds_per_flock: 30)
  straight = Ways.of(world.colony)
  run_seasons(edit world, 17)
  expect followers_of(Feature { id: 0, kind: :tower, at: tower_spot }, straight, world) < 5
  expect followers_of(Feature { id: 0, kind: :lake, at: lake_spot }, straight, world) < 5
}

test "daring birds straighten a detour, and its ghost then fades" {
  var world = settled_world(:tower, Place { x: 1200, y: 3500 })
  world.remove(first_added)
  world.set_temperament(Temperament { daring: 0.5 })
  run_seasons(edit world, 11)
  expect only_ghost(world).fate is :straightened(_)
  run_seasons(edit world, 8)
  expect world.haunting.ghosts.is_empty()
}

test "fog that covers a tradition wipes it out" {
  var world = settled_world(:lake, lake_spot)
  world.remove(first_added)
  for (x, y) in [(6000, 0), (4300, -500), (4300, 1900)] { world.add(:fog, Place { x, y }) }
  run_seasons(edit world, 8)
  expect only_ghost(world).followers < 10
}

test "a nudge leaves no ghost, a move does, and moving back drops it" {
  var world = settled_world(:lake, lake_spot)
  world.move(first_added, Place { x: 4300, y: 1200 })
  expect world.haunting.ghosts.is_empty()

  world.move(first_added, Place { x: 7000, y: 4000 })
  expect only_ghost(world).feature.at == lake_spot

  world.move(first_added, lake_spot)
  run_seasons(edit world, 1)
  expect world.haunting.ghosts.is_empty()
}

test "a lake that's nudged off the old way and removed at once leaves a ghost where it rested" {
  var world = settled_world(:lake, lake_spot)
  world.move(first_added, Place { x: 4300, y: 1700 })
  world.remove(first_added)
  expect only_ghost(world).feature.at == lake_spot
}

test "a new lake that's nudged before it has rested leaves its ghost where it was put" {
  var world = bare_world(1, birds_per_flock: 30)
  put = Place { x: -1950, y: -2350 }
  world.add(:lake, put)
  run_ticks(edit world, 70)
  world.move(first_added, Place { x: -1750, y: -2500 })
  run_ticks(edit world, 40)
  world.remove(first_added)
  expect only_ghost(world).feature.at == put
}

test "a lake that's drawn out of a flock's way bit by bit leaves its ghost behind" {
  var world = settled_world(:lake, lake_spot)
  for step in 1..=10 {
    world.move(first_added, Place { x: 4300, y: 750 + 250 * step })
    run_seasons(edit world, 1)
  }

  expect world.haunting.ghosts.first()?.feature.at == lake_spot
}

test "a flock that's pushed too gently for its routes to get wet still bends for the lake" {
  var world = settled_world(:lake, lake_spot)
  for step in 1..=20 {
    world.move(first_added, Place { x: 4300, y: 750 - 100 * step })
    run_seasons(edit world, 2)
  }

  world.remove(first_added)
  last_spot = Place { x: 4300, y: -1250 }
  expect world.haunting.ghosts.any(ghost => ghost.feature.at == last_spot and ghost.followers > 15)
}

test "a lake that's put back in its own bend leaves a ghost again" {
  var world = settled_world(:lake, lake_spot)
  world.remove(first_added)
  world.add(:lake, lake_spot)
  run_seasons(edit world, 2)
  expect world.haunting.ghosts.is_empty()

  world.remove(second_added)
  expect only_ghost(world).title() == "Dunmere’s lake" and only_ghost(world).followers > 20
}

test "a bend isn't pointless while a twin of its cause stands on the spot" {
  (kind, spot) = each((FeatureKind.lake, lake_spot), (FeatureKind.tower, tower_spot))
  var world = settled_world(kind, spot)
  world.add(kind, spot)
  run_seasons(edit world, 1)
  world.remove(first_added)
  expect world.haunting.ghosts.is_empty()

  run_seasons(edit world, 7)
  expect world.haunting.ghosts.is_empty()
  world.remove(second_added)
  expect only_ghost(world).fate == :remembered and only_ghost(world).followers > 20
}

test "a tradition outlasts a lake that only stands at its edge" {
  var world = settled_world(:lake, lake_spot)
  world.remove(first_added)
  run_seasons(edit world, 7)
  world.add(:lake, Place { x: 4300, y: 1700 })
  run_seasons(edit world, 1)
  world.remove(second_added)
  expect world.haunting.ghosts.any(it => it.feature.at == lake_spot and it.fate == :tradition)
}

test "a lake that a flock only comes to go round later leaves a ghost" {
  var world = settled_world(:tower, tower_spot)
  world.add(:lake, Place { x: -4400, y: -1100 })
  world.remove(first_added)
  world.set_temperament(Temperament { daring: 0.5 })
  run_seasons(edit world, 15)
  world.remove(second_added)
  expect world.haunting.ghosts.any(
    ghost => ghost.title() == "Ashby’s lake" and ghost.followers > 15
  )
}

test "fog leaves no ghost, and nor does a tower that no bird went to" {
  for kind in [FeatureKind.fog, FeatureKind.tower] {
    var world =
      settled_world(kind, if kind == :fog { lake_spot } else { Place { x: 8000, y: 5000 } })
    world.remove(first_added)
    expect world.haunting.ghosts.is_empty()
  }
}

test "a lake that has stood for under half a season leaves no ghost, though birds went round it" {
  var world = bare_world(1, birds_per_flock: 30)
  run_ticks(edit world, 15)
  world.add(:lake, Place { x: -1950, y: -2350 })
  run_ticks(edit world, 71)
  var longer = copy world
  world.remove(first_added)
  expect world.haunting.ghosts.is_empty()

  run_ticks(edit longer, 2)
  longer.remove(first_added)
  expect only_ghost(longer).title() == "Birchover’s lake"
}

test "a bend is a tradition within two seconds of its last witness retiring, and not before" {
  var world = settled_world(:lake, lake_spot), ticks_unwitnessed = 0
  world.remove(first_added)
  witnesses = Set.of(world.colony.birds.map(bird => bird.ring))
  while only_ghost(world).fate == :remembered and ticks_unwitnessed <= 24 {
    world.tick()
    if not world.colony.birds.any(bird => witnesses.has(bird.ring)) { ticks_unwitnessed += 1 }
  }

  expect only_ghost(world).fate == :tradition and 1 <= ticks_unwitnessed <= 24
}

test "a tradition stays in the notebook, however many ghosts come after it" {
  var world = bare_world(1, birds_per_flock: 30)
  for flock in Flock.all {
    for along in [0.72, 0.38] {
      world.add(:lake, Place.nearest_to(flock.site.point() * F32(along)))
    }
  }

  run_seasons(edit world, 5)
  first = [0, 1, 6, 7, 10, 11].map(k => first_added + k)
  later = [2, 3, 4, 5, 8, 9].map(k => first_added + k)
  for id in first { world.remove(id) }
  run_seasons(edit world, 7)
  expect world.haunting.ghosts.count(ghost => ghost.fate == :tradition) == 6

  for id in later { world.remove(id) }
  expect world.haunting.ghosts.map(ghost => ghost.feature.id) == first + later
}

test "a tower that's built beside an old route bends it" {
  var world = settled_world(:fog, Place { x: 8000, y: 5000 })
  tower = Feature { id: second_added, kind: :tower, at: Place { x: 1200, y: 3300 } }
  old_ways = Ways.of(world.colony)
  expect followers_of(tower, Ways.of(Colony(1, 30)), world) < 8
  world.add(:tower, tower.at)
  run_seasons(edit world, 5)
  expect followers_of(tower, old_ways, world) > 20
}

test "birds fly just as they would if nobody kept a notebook" {
  var world = settled_world(:lake, lake_spot)
  var unwatched = copy world.colony
  for season in 0..8 {
    if season == 0 { world.move(first_added, Place { x: 4300, y: 2000 }) }
    if season == 2 { world.add(:tower, tower_spot) }
    if season == 5 { world.remove(second_added) }
    run_seasons(edit world, 1)
    for _ in 0..ticks_per_season { unwatched.tick(world.land) }
    expect lives_in(world.colony) == lives_in(unwatched) and not world.haunting.ghosts.is_empty()
  }
}

// ## At full size, in the first countryside

// Puts a feature down as season 6 begins, and takes it away as season 11 begins.
fn after_a_visit(kind: FeatureKind, at: Place) -> World {
  var world = World(1)
  run_seasons(edit world, 5)
  world.add(kind, at)
  run_seasons(edit world, 5)
  world.remove(first_added)
  world
}

test "a lake on a stream that a tower has bent leaves a ghost" {
  set_time_limit(5m)
  spot = Place { x: 600, y: 2000 }
  ghost = only_ghost(after_a_visit(:lake, spot))
  expect ghost.title() == "Elmstead’s lake" and ghost.feature.at == spot
  expect ghost.fate == :remembered and ghost.followers >= 300
}

test "a lake that sent a stream round the far side of another lake leaves a tradition" {
  set_time_limit(5m)
  var world = after_a_visit(:lake, Place { x: 4200, y: -2600 })
  expect only_ghost(world).title() == "Coldwell’s lake" and only_ghost(world).followers >= 150
  run_seasons(edit world, 7)
  expect only_ghost(world).fate == :tradition
}

test "a lake that sent a stream round the far side of one that it overlaps leaves a ghost" {
  set_time_limit(5m)
  ghost = only_ghost(after_a_visit(:lake, Place { x: 3600, y: -2600 }))
  expect ghost.title() == "Coldwell’s lake" and ghost.followers >= 150
}

test "a lake on a straight way home that no bird takes leaves no ghost" {
  set_time_limit(5m)
  var world = after_a_visit(:lake, Place { x: -4400, y: -1300 })
  expect world.haunting.ghosts.is_empty()
  run_seasons(edit world, 7)
  expect world.haunting.ghosts.is_empty()
}

test "a lake that's dragged bit by bit leaves a ghost where it last stood" {
  set_time_limit(5m)
  var world = bare_world(1)
  world.add(:lake, Place { x: -1700, y: -2900 })
  run_seasons(edit world, 5)
  for step in 1..=8 {
    world.move(first_added, Place { x: -1700 - 190 * step, y: -2900 + 160 * step })
    run_seasons(edit world, 2)
  }

  world.remove(first_added)
  ghost = world.haunting.ghosts.last() else panic("there should be a ghost")
  expect ghost.feature.at == Place { x: -3220, y: -1620 }
  expect ghost.title() == "Birchover’s lake (2)" and ghost.followers >= 100

  // The flock soon drifts back across that spot, and then passes just short of it.
  run_seasons(edit world, 7)
  expect world.haunting.ghosts.last()?.fate is some(:straightened(_))
}

test "each of the opening towers and lakes leaves a tradition" {
  set_time_limit(5m)
  var world = haunted_world(1)
  titles = ["Ashby’s tower", "Coldwell’s lake", "Elmstead’s tower", "Dunmere’s lake"]
  expect world.haunting.ghosts.map(ghost => ghost.title()).join(", ") == titles.join(", ")
  expect world.haunting.ghosts.all(ghost => ghost.followers >= 300)
  run_seasons(edit world, 7)
  expect world.haunting.ghosts.count(ghost => ghost.fate == :tradition) == 4
}

test "a tower that drew a flock aside leaves a ghost" {
  set_time_limit(5m)
  ghost = only_ghost(after_a_visit(:tower, Place { x: -4000, y: -2400 }))
  expect ghost.title() == "Birchover’s tower" and ghost.followers >= 250
}

fn titles_in(world: World) -> Text { world.haunting.ghosts.map(ghost => ghost.title()).join(", ") }

test "a ghost whose name is taken gets a number, and keeps it when the other has faded" {
  set_time_limit(5m)
  var world = bare_world(1)
  run_seasons(edit world, 5)
  for y in [-700, 1100] { world.add(:lake, Place { x: 4000, y }) }
  run_seasons(edit world, 12)
  for id in [second_added, first_added] { world.remove(id) }
  expect titles_in(world) == "Dunmere’s lake, Dunmere’s lake (2)"
  expect world.haunting.ghosts.map(ghost => ghost.feature.at.y) == [1100, -700]

  run_to_end_of(edit world, 35)
  expect titles_in(world) == "Dunmere’s lake (2)" and world.colony.season() == 35
}

test "a ghost's number is the lowest that no ghost of its flock and kind has" {
  var world = settled_world(:lake, lake_spot)
  world.remove(first_added)
  ghost = only_ghost(world)
  for (taken, free) in [("", 1), ("2", 1), ("1", 2), ("3 1", 2), ("2 1 3", 4)] {
    namesakes = taken.words().list().map(word => Ghost { ..ghost, number: word.to_int() else 0 })
    others = [
      Ghost { ..ghost, number: free, flock: :ashby },
      Ghost { ..ghost, number: free, feature: Feature { ..ghost.feature, kind: :tower } },
    ]

    expect ghost.free_number(namesakes + others) == free
  }
}

// Three steps of 250 m each, as the arrow keys make: tower 1 north, lake 2 east and tower 3 south.
fn nudge_three(edit world: World) {
  for step in 1..=3 {
    world.move(tower_1, Place { x: -4500, y: 700 - 250 * step })
    world.move(lake_2, Place { x: 2700 + 250 * step, y: -2700 })
    world.move(tower_3, Place { x: 1200, y: 3500 + 250 * step })
  }
}

fn after_nudges(ticks: Int) -> World {
  var world = World(1)
  run_seasons(edit world, 5)
  nudge_three(edit world)
  run_ticks(edit world, ticks)
  for id in [tower_1, lake_2, tower_3] { world.remove(id) }
  world
}

fn spots_in(world: World) -> List<(Int, Int)> {
  world.haunting.ghosts.map(ghost => (Int(ghost.feature.at.x), Int(ghost.feature.at.y)))
}

fn counts_in(world: World) -> List<Int> { world.haunting.ghosts.map(ghost => ghost.followers) }

const old_spots: List<(Int, Int)> = [(-4500, 700), (2700, -2700), (1200, 3500)]

test "things that are nudged and removed at once leave the traditions that they would have" {
  set_time_limit(5m)
  var world = after_nudges(0)
  expect titles_in(world) == "Ashby’s tower, Coldwell’s lake, Elmstead’s tower"
  expect spots_in(world) == old_spots and counts_in(world) == [582, 392, 390]

  run_seasons(edit world, 7)
  expect world.haunting.ghosts.all(ghost => ghost.fate == :tradition)
  expect counts_in(world) == [417, 305, 286]
}

test "a ghost is on the old spot if birds haven't caught up with a nudge" {
  set_time_limit(5m)
  world = after_nudges(48)
  expect titles_in(world) == "Ashby’s tower, Coldwell’s lake, Elmstead’s tower"
  expect spots_in(world) == old_spots and counts_in(world) == [589, 395, 391]
}

test "a ghost is on the new spot once birds have caught up with a nudge" {
  set_time_limit(5m)
  world = after_nudges(288)
  expect spots_in(world) == [(-4500, -50), (3450, -2700), (1200, 4250)]
  expect counts_in(world) == [338, 315, 312]
}

// Each stay is how far south of the loft tower 1 is put, and for how many ticks.
fn ghost_after(stays: [(Int, Int)], start: World) -> (Int, Int) {
  var world = copy start
  for (y, ticks) in stays {
    world.move(tower_1, Place { x: -4500, y })
    run_ticks(edit world, ticks)
  }

  world.remove(tower_1)
  ghost = only_ghost(world)
  expect ghost.title() == "Ashby’s tower" and ghost.feature.at.x == -4500
  (ghost.feature.at.y, ghost.followers)
}

test "birds catch up with a nudge after 72 ticks in a row on one spot" {
  set_time_limit(5m)
  var world = World(1)
  run_seasons(edit world, 5)
  expect ghost_after([(450, 71)], world) == (700, 592)
  expect ghost_after([(450, 72)], world) == (450, 570)
  expect ghost_after([(450, 40), (200, 0), (450, 32)], world) == (450, 570)
  expect ghost_after([(450, 40), (200, 1), (450, 31)], world) == (700, 591)
}

// ## Anywhere, in any countryside
// These judge by the tracks that the birds remember, and share nothing with the notebook's rule.

type Percent = Int where 25 <= it <= 70

// With the opening towers and lakes, most flocks' ways home are bent before the test begins.
fn bent_world(seed: Int) -> World {
  var world = World(seed, birds_per_flock: 60)
  run_seasons(edit world, 5)
  world
}

fn routes_within(world: World, distance: Meters, spot: Place) -> Int {
  world.colony.birds.count(bird => {
    bird.memory.route?.track.any(place => place.is_within(distance, spot)) == true
  })
}

// A place that's partway along the route of one of a flock's birds.
fn on_a_route(world: World, flock: Flock, along: Percent) -> Place {
  perch = world.colony.birds.find_where(it => it.flock == flock and it.knows_the_way())
    else panic("no bird knows the way")
  track = world.colony.birds[perch].memory.route?.track else panic("it has no route")
  track[track.size * along / 100]
}

// Returns the id of a feature that has stood for five seasons.
fn stand(edit world: World, kind: FeatureKind, at: Place) -> Int {
  id = world.add(kind, at) else panic("the map is full")
  run_seasons(edit world, 5)
  id
}

test "a lake that turned a stream aside leaves a ghost" (seed: u8, flock: Flock, along: Percent) {
  set_time_limit(10m)
  var world = bent_world(seed)
  spot = on_a_route(world, flock, along)
  (through_middle, over_water) = (routes_within(world, 700, spot), routes_within(world, 1000, spot))
  id = stand(edit world, :lake, spot)
  turned = through_middle - routes_within(world, 1000, spot)
  world.remove(id)
  if turned < 20 { return }

  ghost = only_ghost(world)
  expect ghost.feature.at == spot and turned * 2 / 3 <= ghost.followers <= over_water + 30
}

// Moves a feature as a pointer does, a little way on each tick.
fn glide(edit world: World, id: Int, from: Place, to: Place) {
  for step in 1..=20 {
    world.move(id, Place.nearest_to(from.point().mix(to.point(), F32(step) / 20)))
    world.tick()
  }
}

// A lake starts some way `east` and `south` of its spot, in units of 12 m.
data Journey { east: i8, south: i8, rests_first: Bool, is_dragged_away: Bool }

test "a ghost is where its lake stood, however that came and went" (flock: Flock, trip: Journey) {
  set_time_limit(10m)
  var world = bent_world(1)
  spot = on_a_route(world, flock, 50)
  through_middle = routes_within(world, 700, spot)
  start = Place { x: spot.x + Int(trip.east) * 12, y: spot.y + Int(trip.south) * 12 }
  id = world.add(:lake, start) else panic("the map is full")
  run_seasons(edit world, if trip.rests_first { 1 } else { 0 })
  glide(edit world, id, start, spot)
  run_seasons(edit world, 5)
  if through_middle - routes_within(world, 1000, spot) < 20 { return }

  if trip.is_dragged_away {
    glide(edit world, id, spot, Place { x: 0, y: -5400 })
  } else {
    world.remove(id)
  }

  expect world.haunting.ghosts
      .filter(it => it.season == world.colony.season())
      .map(it => it.feature.at)
    == [spot]
}

// Any two such spots are within a tower's radius of each other, so a step between them is a nudge.
data Nearby { east: i8, south: i8 }

fn Nearby.of(self, spot: Place) -> Place {
  Place { x: spot.x + Int(@east) * 2, y: spot.y + Int(@south) * 2 }
}

table Cause | kind: FeatureKind | spot: Place {
  tower     | :tower            | tower_spot
  lake      | :lake             | lake_spot
}

// The thing stands for under a season, on either side of the half that birds need to catch up.
type Ticks = Int where 0 <= it < ticks_per_season

data Stay { at: Nearby, ticks: Ticks }

test "a ghost is where its thing last stood for half a season" (cause: Cause, stays: [Stay; 3]) {
  set_time_limit(10m)
  var world = settled_world(cause.kind, cause.spot)
  var spot = cause.spot, caught_up_with = cause.spot, stood = 5 * ticks_per_season
  for stay in stays {
    to = stay.at.of(cause.spot)
    world.move(first_added, to)
    run_ticks(edit world, stay.ticks)
    if stay.ticks > 0 {
      (spot, stood) = (to, stay.ticks + (if to == spot { stood } else { 0 }))
    }

    if stood >= 72 { caught_up_with = spot }

    var removed = copy world
    removed.remove(first_added)
    expect only_ghost(removed).feature.at == caught_up_with
  }
}

// Two things of a kind are put down together, and one of them may have been nudged earlier.
data Twins { cause: Cause, second: Nearby, earlier: Stay }

test "nudging things just before removing them changes nothing in the notebook" (
  twins: Twins,
  nudges: [Nearby; 2],
) {
  set_time_limit(10m)
  (kind, spot) = (twins.cause.kind, twins.cause.spot)
  var plain = bare_world(1, birds_per_flock: 30)
  for at in [spot, twins.second.of(spot)] { plain.add(kind, at) }
  run_seasons(edit plain, 5)
  plain.move(first_added, twins.earlier.at.of(spot))
  run_ticks(edit plain, twins.earlier.ticks)

  var nudged = copy plain
  for k, nudge in nudges { nudged.move(first_added + k, nudge.of(spot)) }
  for id in [first_added, second_added] {
    plain.remove(id)
    nudged.remove(id)
    expect nudged.haunting.ghosts == plain.haunting.ghosts
  }

  expect not plain.haunting.ghosts.is_empty()
}

type Hundreds = Int where -9 <= it <= 9

type Visit = follows | overlaps | comes_and_goes

// A second lake stands some way `east` and `south` of the first.
data Neighbor { east: Hundreds, south: Hundreds, visit: Visit }

test "a bend has a ghost just when its lakes have gone" (flock: Flock, neighbor: Neighbor) {
  set_time_limit(10m)
  var world = bent_world(1)
  spot = on_a_route(world, flock, 50)
  through_middle = routes_within(world, 700, spot)
  first = stand(edit world, :lake, spot)
  if neighbor.visit == :follows { world.remove(first) }
  near = Place { x: spot.x + neighbor.east * 100, y: spot.y + neighbor.south * 100 }
  second = world.add(:lake, near) else panic("the map is full")
  run_seasons(edit world, 1)
  world.remove(if neighbor.visit == :comes_and_goes { second } else { first })

  // A lake that only visits can push a few birds wider, and those few have a ghost of their own.
  if near.is_within(200, spot) and neighbor.visit != :comes_and_goes {
    run_seasons(edit world, 2)
    expect world.haunting.ghosts.is_empty()
  }

  for id in [first, second] { world.remove(id) }
  turned = through_middle - routes_within(world, 1000, spot)
  if turned < 20 { return }
  expect world.haunting.ghosts.sum(ghost => ghost.followers) >= turned / 2
}

test "a lake that's in no route's way leaves no ghost" (seed: u8, along: Percent) {
  set_time_limit(10m)
  before = bent_world(seed)
  var without = copy before
  run_seasons(edit without, 5)
  for flock in Flock.all {
    // The inside of a bend is where a lake most looks as if it were the cause.
    (site, passing) = (flock.site.point(), on_a_route(before, flock, along).point())
    straight = site.normalize_or_zero() * passing.length()
    spot = Place.nearest_to(passing + (straight - passing).normalize_or_zero() * 1600)

    // Birds keep 160 m off the water, so a lake that's any nearer is in their way.
    if routes_within(before, 1160, spot) + routes_within(without, 1160, spot) > 0 { continue }

    var world = copy before
    id = stand(edit world, :lake, spot)
    world.remove(id)
    expect world.haunting.ghosts.is_empty()
  }
}

test "a tower on a way that birds flew anyway leaves no ghost" (seed: u8, along: Percent) {
  set_time_limit(10m)
  var world = bent_world(seed)

  spot = on_a_route(world, :elmstead, along)
  passing = routes_within(world, 600, spot)
  id = stand(edit world, :tower, spot)
  drawn_in = routes_within(world, 900, spot) - passing
  world.remove(id)
  if drawn_in < 5 { expect world.haunting.ghosts.is_empty() }
}
