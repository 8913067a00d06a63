// A ghost is the place where a tower or a lake used to be, and the count of birds that still bend
// for it. Ghosts are the viewer's bookkeeping, and no bird can see one.
import ./bird { Flock }
import ./colony { Colony, ticks_per_season }
import ./land { Feature, Land }
import ./ways { Ways }

const most_ghosts = 8
const ticks_per_survey = 24
const longest_trend = 240

// Something that's only dragged across a route hasn't caused any bend that's there.
const ticks_to_settle = ticks_per_season / 2

// A straightened detour stays on show for this many seasons.
const seasons_to_fade = 8

// A detour is `remembered` while a bird lives that was there before its cause went. After that it's
// a `tradition`, until all but a few have `straightened` it.
pub type Fate = remembered | tradition | straightened(season: Int)

// Birds whose rings are below `first_late_ring` were alive when it went. `trend` has the latest
// counts of its followers, and `old_ways` are the ways that birds flew before it came.
pub data Ghost {
  key id: Int,
  feature: Feature,
  flock: Flock,
  season: Int,
  first_late_ring: Int,
  first_followers: Int,
  followers: Int,
  trend: List<Int>,
  old_ways: Ways,
  fate: Fate = :remembered,
}

pub fn Ghost.title(self) -> Text { "{@flock.label}’s {@feature.kind.name}" }

fn is_worth_watching(followers: Int, colony: Colony) -> Bool { followers * 50 >= colony.birds.size }

// Returns none if too few birds bend for the feature.
fn Ghost.of(id: Int, feature: Feature, old_ways: Ways, colony: Colony) -> Ghost? {
  counts = Flock.all.map(flock => old_ways.followers(feature, flock, colony))
  followers = counts.sum()
  if not is_worth_watching(followers, colony) { return none }
  Ghost {
    id,
    feature,
    flock: try Flock.all.max_by(flock => counts[Int(flock)]),
    season: colony.season(),
    first_late_ring: colony.next_ring,
    first_followers: followers,
    followers,
    trend: [followers],
    old_ways,
  }
}

fn Ghost.survey(edit self, colony: Colony) {
  if @fate is :straightened(_) { return }

  @followers = Flock.all.sum(flock => @old_ways.followers(@feature, flock, colony))
  if @trend.size == longest_trend { _ = @trend.remove(0) }
  @trend.push(@followers)
  if @followers * 6 < @first_followers {
    @fate = :straightened(colony.season())
  } else if colony.birds.all(bird => bird.ring >= @first_late_ring) {
    @fate = :tradition
  }
}

fn Ghost.has_faded(self, season: Int) -> Bool {
  @fate is :straightened(since) and season - since >= seasons_to_fade
}

// A feature as it was when it came to rest, the tick at which it did, and the ways flown till then.
data Anchor { feature: Feature, since: Int, old_ways: Ways }

// A flock that bent for the feature where it `was`, and still does, isn't back on its own way yet.
fn Anchor.carry_on(edit self, was: Feature, old_ways: Ways, colony: Colony) {
  for flock in Flock.all {
    followers =
      min(old_ways.followers(was, flock, colony), old_ways.followers(@feature, flock, colony))
    if is_worth_watching(followers, colony) { @old_ways.take_over(flock, old_ways) }
  }
}

pub type Haunting {
  pub readonly ghosts: List<Ghost> = [],
  anchors: List<Anchor> = [],
  next_id: Int = 0,
}

pub fn Haunting.new() -> Haunting { Haunting {} }

// Leaves a ghost for each settled feature that has gone, or has been moved off its spot.
pub fn Haunting.notice_changes(edit self, land: Land, colony: Colony) {
  for anchor in replace(edit @anchors, []) {
    was = anchor.feature
    if land.features.any(feature => feature.id == was.id and was.covers(feature.at)) {
      @anchors.push(anchor)
    } else if colony.ticks - anchor.since >= ticks_to_settle {
      @raise(was, anchor.old_ways, colony)
    }
  }

  for feature in land.features {
    if feature.kind == :fog or @anchors.any(anchor => anchor.feature.id == feature.id) { continue }
    @anchors.push(Anchor { feature, since: colony.ticks, old_ways: Ways.of(colony) })
  }
}

fn Haunting.raise(edit self, feature: Feature, old_ways: Ways, colony: Colony) {
  ghost = Ghost.of(@next_id, feature, old_ways, colony) else return
  @next_id += 1
  if @ghosts.size == most_ghosts {
    _ = @ghosts.remove(@ghosts.find_where(it => it.fate is :straightened(_)) else 0)
  }

  @ghosts.push(ghost)
}

// This is called after each tick.
pub fn Haunting.watch(edit self, land: Land, colony: Colony) {
  @notice_changes(land, colony)

  // A bend isn't pointless once its cause is back.
  for edit anchor in @anchors {
    if colony.ticks - anchor.since != ticks_to_settle { continue }
    for ghost in replace(edit @ghosts, []) {
      if ghost.feature.kind == anchor.feature.kind and anchor.feature.covers(ghost.feature.at) {
        anchor.carry_on(ghost.feature, ghost.old_ways, colony)
      } else {
        @ghosts.push(ghost)
      }
    }
  }

  @ghosts.retain(ghost => not ghost.has_faded(colony.season()))

  // The ghosts take turns, so that no one tick is slow.
  for edit ghost in @ghosts {
    if (colony.ticks + ghost.id * 3) % ticks_per_survey == 0 { ghost.survey(colony) }
  }
}
