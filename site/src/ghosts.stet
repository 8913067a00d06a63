// A ghost is the place where a tower or a lake used to be, and the count of birds that still bend
// for it. Ghosts are the viewer's bookkeeping, and no bird can see one.
import ./bird { Bird, Flock }
import ./colony { Colony }
import ./land { Feature }
import ./ways { Ways }

// Each ghost is counted this often, and a few ticks apart from the one that was left before it.
const ticks_per_survey = 24
const ticks_between_turns = 3

const longest_trend = 240

// A bend is worth watching if one bird in this many flies it.
const most_birds_per_follower = 50

// A bend is straightened once its followers have fallen by more than this factor.
const fall_to_straighten = 6

// A straightened detour stays on show for this many seasons.
const seasons_to_fade = 8

// A detour is `remembered` while a bird lives that was there before its cause went. After that it's
// a `tradition`, until all but a few have `straightened` it.
pub type Fate = remembered | tradition | straightened(season: Int)

// Birds whose rings are below `first_late_ring` were alive when it went. `trend` has the latest
// counts of its followers, and `old_ways` are the ways that birds flew before it came. `number`
// tells it from others of its name. A tower `is_on_a_route` if, at the last count, a living bird's
// route had it or another in its place.
pub data Ghost {
  key id: Int,
  feature: Feature,
  flock: Flock,
  season: Int,
  first_late_ring: Int,
  first_followers: Int,
  followers: Int,
  trend: List<Int>,
  old_ways: Ways,
  fate: Fate = :remembered,
  number: Int = 1,
  is_on_a_route: Bool = false,
}

pub fn Ghost.title(self) -> Text {
  name = "{@flock.label}’s {@feature.kind.name}"
  if @number == 1 { name } else { "{name} ({@number})" }
}

pub spec fn is_called(ghost: Ghost, namesake: Ghost, number: Int) -> Bool {
  ghost.flock == namesake.flock
    and ghost.feature.kind == namesake.feature.kind
    and ghost.number == number
}

pub fn Ghost.free_number(self, others: [Ghost]) -> Int {
  claim result >= 1 and not others.any(it => is_called(it, self, result))
  claim every lower in 1..result { others.any(it => is_called(it, self, lower)) }

  namesakes = others.filter(it => it.flock == @flock and it.feature.kind == @feature.kind)
  var number = 1
  while namesakes.any(it => it.number == number) { number += 1 }
  number
}

pub fn is_worth_watching(followers: Int, colony: Colony) -> Bool {
  followers * most_birds_per_follower >= colony.birds.size
}

// Returns none if too few birds bend for the feature.
pub fn Ghost.of(id: Int, feature: Feature, ways: Ways, colony: Colony) -> Ghost? {
  claim if result is some(ghost) {
    ghost.feature == feature
      and ghost.fate == :remembered
      and ghost.first_followers == ghost.followers
      and ghost.followers * 50 >= colony.birds.size
  }

  // The birds that are alive now count as from its time, and any that come later don't.
  claim if result is some(ghost) {
    ghost.first_late_ring == colony.next_ring
      and every bird in colony.birds { bird.ring < ghost.first_late_ring }
  }

  var old_ways = ways
  if feature.kind == :lake { old_ways.allow_for_latecomers(feature, colony) }
  counts = Flock.all.map(flock => old_ways.followers(feature, flock, colony))
  followers = counts.sum()
  if not is_worth_watching(followers, colony) { return none }
  Ghost {
    id,
    feature,
    flock: try Flock.all.max_by(flock => counts[Int(flock)]),
    season: colony.season(),
    first_late_ring: colony.next_ring,
    first_followers: followers,
    followers,
    trend: [followers],
    old_ways,
  }
}

// How many birds bend for a feature, compared with the ways from before this ghost's own came.
pub fn Ghost.followers_of(self, feature: Feature, colony: Colony) -> Int {
  Flock.all.sum(flock => @old_ways.followers(feature, flock, colony))
}

pub fn Ghost.is_followed_by(self, perch: Size, colony: Colony) -> Bool {
  @old_ways.who_bends(@feature, colony.birds[perch].flock, colony).has(perch)
}

// The perch of the follower with the highest ring, of those that have routes of their own.
pub fn Ghost.newest_follower(self, colony: Colony) -> Size? {
  Flock.all
    .flat_map(flock => @old_ways.who_bends(@feature, flock, colony))
    .filter(perch => colony.birds[perch].knows_the_way())
    .max_by(perch => colony.birds[perch].ring)
}

// The ghosts take turns to be counted, so that no one tick is slow.
pub fn Ghost.has_its_turn(self, tick: Int) -> Bool {
  (tick + @id * ticks_between_turns) % ticks_per_survey == 0
}

fn remembers_a_tower_by(feature: Feature, bird: Bird) -> Bool {
  bird.memory.route?.landmarks.any(it => it.kind == :tower and feature.covers(it.at)) == true
}

pub fn Ghost.survey(edit self, colony: Colony) {
  spec is_remembered = any bird in colony.birds { bird.ring < old @first_late_ring }
  claim @id == old @id and @feature == old @feature
  claim @flock == old @flock and @number == old @number
  claim @first_followers == old @first_followers and @first_late_ring == old @first_late_ring
  claim if old @fate is :straightened(_) {
    identical(self, old self)
  } else if @followers * 6 < @first_followers {
    @fate == :straightened(colony.season())
  } else {
    @fate == (if is_remembered { old @fate } else { Fate.tradition })
  }

  spec has_a_tower_here = any bird in colony.birds {
    bird.memory.route is some(route)
      and any it in route.landmarks { it.kind == :tower and it.at.is_within(800, old @feature.at) }
  }

  claim if @fate == :tradition {
    @is_on_a_route == (@feature.kind == :tower and has_a_tower_here)
  }

  if @fate is :straightened(_) { return }

  @followers = @followers_of(@feature, colony)
  if @trend.size == longest_trend { _ = @trend.remove(0) }
  @trend.push(@followers)
  @is_on_a_route =
    @feature.kind == :tower and colony.birds.any(bird => remembers_a_tower_by(@feature, bird))
  if @followers * fall_to_straighten < @first_followers {
    @fate = :straightened(colony.season())
  } else if colony.birds.all(bird => bird.ring >= @first_late_ring) {
    @fate = :tradition
  }
}

pub fn Ghost.has_faded(self, season: Int) -> Bool {
  @fate is :straightened(since) and season - since >= seasons_to_fade
}
