import shading { vec2 }
import ./land { Feature, FeatureKind }
import ./landmarks { Countryside }
import ./place { loft }
import ./referee { expect_fair_tick, lives_in }

fn bare_land() -> Land { Land { countryside: Countryside(1) } }

fn run_seasons(edit colony: Colony, land: Land, seasons: Int) {
  for _ in 0..seasons * ticks_per_season { colony.tick(land) }
}

test "founders find their own way home within a season" {
  var colony = Colony(1, 10)
  expect not colony.birds.any(bird => bird.knows_the_way())
  for _ in 1..ticks_per_season { colony.tick(bare_land()) }
  expect colony.birds.all(bird => bird.knows_the_way())
}

test "each season, newcomers replace the oldest fifth and nobody else" {
  var colony = Colony(1, 10)
  land = bare_land()
  for _ in 1..ticks_per_season { colony.tick(land) }
  for season in 2..=8 {
    staying = lives_in(colony).filter(it => it.first_season > season - 5).map(it => it.ring)
    run_seasons(edit colony, land, 1)
    expect colony.birds.count(bird => bird.first_season == season) == 12
    expect colony.birds.count(bird => staying.has(bird.ring)) == 48
  }
}

// Gives a bird a route by flying it out to one side of the straight way, and then home.
fn train(edit bird: Bird, land: Land, aside: F32) {
  site = bird.flock.site.point()
  for stop in [site * 0.5 + site.normalize_or_zero().perpendicular() * aside, vec2(0, 0)] {
    while (stop - bird.place().point()).length() > 60 {
      here = bird.place().point()
      bird.memory.fly(Place.nearest_to(here + (stop - here).normalize_or_zero() * 90), land, false)
    }
  }

  expect bird.memory.finish()
}

// Flies Ashby's only two birds halfway home, and returns how far to the side each has got.
fn fly_pair(edit colony: Colony, first: F32, second: F32?) -> (F32, F32) {
  land = bare_land()
  colony.temperament.daring = 0.0
  train(edit colony.birds[0], land, first)
  if second is some(aside) { train(edit colony.birds[1], land, aside) }
  for _ in 0..46 { colony.tick(land) }
  along = Flock.ashby.site.point().normalize_or_zero()
  (along.cross(colony.birds[0].place().point()), along.cross(colony.birds[1].place().point()))
}

test "a newcomer follows its partner's detour" {
  var colony = Colony(1, 2)
  (teacher, pupil) = fly_pair(edit colony, 1500, none)
  expect teacher == pupil and pupil > 1000
  expect colony.partner(1) == 0
}

test "partners that can bear their difference fly between their routes" {
  var colony = Colony(1, 2)
  colony.temperament.tolerance = 2000
  (first, second) = fly_pair(edit colony, 1500, 0)
  expect first == second and 450 < first < 1050
  expect colony.partner(0) == 1 and colony.separations == 0
}

test "a compromise is the same whichever partner leads" {
  var one = Colony(1, 2), other = Colony(1, 2)
  (one.temperament.tolerance, other.temperament.tolerance) = (2000, 2000)
  expect (fly_pair(edit one, 1500, 0).0 - fly_pair(edit other, 0, 1500).0).abs() < 5
}

test "partners that disagree too much separate, and each flies its own route" {
  var colony = Colony(1, 2)
  (first, second) = fly_pair(edit colony, 1500, -1500)
  expect first > 1000 and second < -1000
  expect colony.partner(0) is none and colony.separations == 1
}

test "a bird that flies alone pays more for it" {
  var single = Colony(1, 1), paired = Colony(1, 2)
  single.tick(bare_land())
  paired.tick(bare_land())
  expect single.birds[0].memory.flight.energy == 12
  expect paired.birds[0].memory.flight.energy == 10 and paired.birds[1].memory.flight.energy == 10
}

data Upheaval { kind: FeatureKind, x: i8, y: i8, ticks: u8 }

// It takes five birds in a flock for one to retire in the second season.
type FlockSize = Int where 1 <= it <= 6

data Trial { seed: u8, flock_size: FlockSize, is_touchy: Bool, upheavals: [Upheaval; 6] }

test "no bird is lost or cheated, however the land changes" (trial: Trial) {
  set_time_limit(3m)
  var colony = Colony(trial.seed, trial.flock_size), land = bare_land()
  if trial.is_touchy { colony.temperament.tolerance = 100 }
  for id, change in trial.upheavals {
    at = Place { x: Int(change.x) * 60, y: Int(change.y) * 40 }
    land.features.push(Feature { id, kind: change.kind, at })
    if land.features.size > 4 { _ = land.features.remove(0) }
    for _ in 0..Int(change.ticks) / 3 { tick_fairly(edit colony, land) }
  }
}

fn tick_fairly(edit colony: Colony, land: Land) {
  before = copy colony
  colony.tick(land)
  expect_fair_tick(before, colony, land)
}

// Random runs are short and their flocks are small. This one sees every founder out, and its
// baskets are full enough to release several pairs at once.
test "no bird is lost or cheated in a lifetime among towers, lakes and fog" {
  set_time_limit(3m)
  var colony = Colony(1, 51), land = bare_land()
  colony.temperament = Temperament { daring: 0.3, tolerance: 300 }
  for id, flock in Flock.all {
    at = Place.nearest_to(flock.site.point() * 0.5)
    land.features.push(Feature { id, kind: FeatureKind.all[id % 3], at })
  }

  // Birds can't keep off a lake that has the loft in it.
  land.features.push(Feature { id: 6, kind: :lake, at: Place { x: 500, y: 0 } })
  for _ in 0..7 * ticks_per_season { tick_fairly(edit colony, land) }
  expect colony.separations > 0 and colony.birds.all(bird => bird.first_season > 1)
}

// The longer flights take, the more newcomers are still on their first as a season ends.
test "three quarters of a flock have a route even if every flight takes 138 strokes or more" {
  set_time_limit(5m)
  var colony = Colony(1, 400)
  colony.temperament.tolerance = each(100, 700)
  land = bare_land()
  for season in 1..=12 {
    for _ in 0..ticks_per_season {
      // No wish can turn a heading this long, so the birds fly away from home while they can.
      for edit outing in colony.outings {
        outing.heading = colony.birds[outing.lead].place().point()
      }

      colony.tick(land)
    }

    if season < 6 { continue }
    for flock in Flock.all {
      lengths = colony.birds.filter_map(it => if it.flock == flock {
        it.memory.route?.track.size
      } else {
        none
      })

      expect lengths.size >= 300 and lengths.all(places => places > 138)
    }
  }
}

test "birds go round a lake that's put down on the route that they know" {
  var colony = Colony(1, 40), land = bare_land()
  run_seasons(edit colony, land, 3)
  lake = Feature { id: 0, kind: :lake, at: Place { x: each(-2200, -2000), y: -2700 } }
  land.features.push(lake)
  run_seasons(edit colony, land, 1)
  var strokes_over_water = 0
  for _ in 0..ticks_per_season {
    colony.tick(land)
    strokes_over_water += colony.birds.count(bird => lake.covers(bird.place()))
  }

  expect strokes_over_water == 0
}
