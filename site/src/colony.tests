import shading { vec2 }
import ./land { FeatureKind }
import ./place { loft }
import ./referee { lives_in }
import ./world_helpers { Upheaval, bare_land, bare_world, run_seasons, run_to_end_of, tick_fairly }

test "the first birds find their own way home within a season" {
  var colony = Colony(1, 10)
  expect not colony.birds.any(bird => bird.knows_the_way())
  for _ in 1..ticks_per_season { colony.tick(bare_land()) }
  expect colony.birds.all(bird => bird.knows_the_way())
}

test "each season, newcomers replace the oldest fifth and nobody else" {
  var world = bare_world(1, birds_per_flock: 10)
  run_to_end_of(edit world, 1)
  for season in 2..=8 {
    staying = lives_in(world.colony).filter(it => it.first_season > season - 5).map(it => it.ring)
    run_seasons(edit world, 1)
    expect world.colony.birds.count(bird => bird.first_season == season) == 12
    expect world.colony.birds.count(bird => staying.has(bird.ring)) == 48
  }
}

// Gives a bird a route by flying it out to one side of the straight way, and then home.
fn train(edit bird: Bird, land: Land, aside: F32) {
  site = bird.flock.site.point()
  for stop in [site * 0.5 + site.normalize_or_zero().perpendicular() * aside, vec2(0, 0)] {
    while (stop - bird.place().point()).length() > 60 {
      here = bird.place().point()
      bird.memory.fly(Place.nearest_to(here + (stop - here).normalize_or_zero() * 90), land, false)
    }
  }

  expect bird.memory.finish()
}

// Flies Ashby's only two birds halfway home, and returns how far to the side each has got.
fn fly_pair(edit colony: Colony, first: F32, second: F32?) -> (F32, F32) {
  land = bare_land()
  colony.temperament.daring = 0.0
  train(edit colony.birds[0], land, first)
  if second is some(aside) { train(edit colony.birds[1], land, aside) }
  for _ in 0..46 { colony.tick(land) }
  along = Flock.ashby.site.point().normalize_or_zero()
  (along.cross(colony.birds[0].place().point()), along.cross(colony.birds[1].place().point()))
}

test "a newcomer follows its partner's detour" {
  var colony = Colony(1, 2)
  (teacher, pupil) = fly_pair(edit colony, 1500, none)
  expect teacher == pupil and pupil > 1000
  expect colony.partner(1) == 0
}

test "partners that can bear their difference fly between their routes" {
  var colony = Colony(1, 2)
  colony.temperament.tolerance = 2000
  (first, second) = fly_pair(edit colony, 1500, 0)
  expect first == second and 450 < first < 1050
  expect colony.partner(0) == 1 and colony.separations == 0
}

test "a compromise is the same whichever partner leads" {
  var one = Colony(1, 2), other = Colony(1, 2)
  (one.temperament.tolerance, other.temperament.tolerance) = (2000, 2000)
  expect (fly_pair(edit one, 1500, 0).0 - fly_pair(edit other, 0, 1500).0).abs() < 5
}

test "partners that disagree too much separate, and each flies its own route" {
  var colony = Colony(1, 2)
  (first, second) = fly_pair(edit colony, 1500, -1500)
  expect first > 1000 and second < -1000
  expect colony.partner(0) is none and colony.separations == 1
}

test "a bird that flies alone pays more for it" {
  var single = Colony(1, 1), paired = Colony(1, 2)
  single.tick(bare_land())
  paired.tick(bare_land())
  expect single.birds[0].memory.flight.energy == 12
  expect paired.birds[0].memory.flight.energy == 10 and paired.birds[1].memory.flight.energy == 10
}

// It takes five birds in a flock for one to retire in the second season.
type FlockSize = Int where 1 <= it <= 6

data Trial { seed: u8, flock_size: FlockSize, is_touchy: Bool, upheavals: [Upheaval; 6] }

test "no bird is lost or cheated, however the land changes" (trial: Trial) {
  set_time_limit(3m)
  var world = bare_world(trial.seed, birds_per_flock: trial.flock_size)
  if trial.is_touchy { world.set_temperament(Temperament { tolerance: 100 }) }
  for change in trial.upheavals {
    world.add(change.kind, change.place())
    if world.land.features.size > 4 { world.remove(world.land.features[0].id) }
    for _ in 0..Int(change.ticks) / 3 { tick_fairly(edit world) }
  }
}

// Random runs are short and their flocks are small. This one sees all the first birds out, and its
// baskets are full enough to release several pairs at once.
test "no bird is lost or cheated in a lifetime among towers, lakes and fog" {
  set_time_limit(3m)
  var world = bare_world(1, birds_per_flock: 51)
  world.set_temperament(Temperament { daring: 0.3, tolerance: 300 })
  for k, flock in Flock.all {
    world.add(FeatureKind.all[k % 3], Place.nearest_to(flock.site.point() * 0.5))
  }

  // Birds can't keep off a lake that has the loft in it.
  world.add(:lake, Place { x: 500, y: 0 })
  for _ in 0..7 * ticks_per_season { tick_fairly(edit world) }
  expect world.colony.separations > 0 and world.colony.birds.all(bird => bird.first_season > 1)
}

// The longer flights take, the more newcomers are still on their first as a season ends.
test "three quarters of a flock have a route even if every flight takes 138 strokes or more" {
  set_time_limit(5m)
  var colony = Colony(1, 400)
  colony.temperament.tolerance = each(100, 700)
  land = bare_land()
  for season in 1..=12 {
    for _ in 0..ticks_per_season {
      // No wish can turn a heading this long, so the birds fly away from home while they can.
      for edit outing in colony.outings {
        outing.heading = colony.birds[outing.lead].place().point()
      }

      colony.tick(land)
    }

    if season < 6 { continue }
    for flock in Flock.all {
      lengths = colony.birds.filter_map(it => if it.flock == flock {
        it.memory.route?.track.size
      } else {
        none
      })

      expect lengths.size >= 300 and lengths.all(places => places > 138)
    }
  }
}

test "birds go round a lake that's put down on the route that they know" {
  var world = bare_world(1, birds_per_flock: 40)
  run_seasons(edit world, 3)
  world.add(:lake, Place { x: each(-2200, -2000), y: -2700 })
  run_seasons(edit world, 1)
  var strokes_over_water = 0
  for _ in 0..ticks_per_season {
    world.tick()
    strokes_over_water += world.colony.birds.count(bird => world.land.is_under(:lake, bird.place()))
  }

  expect strokes_over_water == 0
}
