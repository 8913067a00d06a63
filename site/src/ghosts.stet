// A ghost is the place where a tower or a lake used to be, and the count of birds that still bend
// for it. Ghosts are the viewer's bookkeeping, and no bird can see one.
import ./bird { Bird, Flock }
import ./colony { Colony, ticks_per_season }
import ./land { Feature, Land }
import ./steering

const most_ghosts = 8
const ticks_per_survey = 24
const longest_trend = 240

// Something that's only dragged across a route hasn't caused any bend that's there.
const ticks_to_settle = ticks_per_season / 2

// A straightened detour stays on show for this many seasons.
const seasons_to_fade = 8

// A detour is `remembered` while a bird lives that was there before its cause went. After that it's
// a `tradition`, until all but a few have `straightened` it.
pub type Fate = remembered | tradition | straightened(season: Int)

// Birds whose rings are below `first_late_ring` were alive when it went. `trend` has the latest
// counts of its followers.
pub data Ghost {
  key id: Int,
  feature: Feature,
  flock: Flock,
  season: Int,
  first_late_ring: Int,
  first_followers: Int,
  followers: Int,
  trend: List<Int>,
  fate: Fate = :remembered,
}

pub fn Ghost.title(self) -> Text { "{@flock.label}’s {@feature.kind.name}" }

// Compares a bird's route with the straight way home, at the feature's distance from the loft.
pub fn bends_for(bird: Bird, feature: Feature) -> Bool {
  route = bird.memory.route else return false
  (site, center) = (bird.flock.site.point(), feature.at.point())
  if center.length() >= site.length() { return false }
  straight = (site.normalize_or_zero() * center.length() - center).length()
  remembered = (steering.crossing(route, center.length()) - center).length()
  match feature.kind {
    :tower => straight > 600 and remembered < min(straight / 2, 900)
    :lake => straight < 700 and remembered > max(800, straight + 400)
    :fog => false
  }
}

// The flock of each bird that bends for a feature. A newcomer goes wherever its partner does.
fn followers_of(feature: Feature, colony: Colony) -> List<Flock> {
  var flocks = List<Flock>()
  for perch, bird in colony.birds {
    guide = if bird.knows_the_way() { perch } else { colony.partner(perch) else perch }
    if bends_for(colony.birds[guide], feature) { flocks.push(bird.flock) }
  }

  flocks
}

// Returns none if too few birds bend for the feature to be worth watching.
fn Ghost.of(id: Int, feature: Feature, colony: Colony) -> Ghost? {
  flocks = followers_of(feature, colony)
  if flocks.size * 50 < colony.birds.size { return none }
  Ghost {
    id,
    feature,
    flock: try Flock.all.max_by(flock => flocks.count(it => it == flock)),
    season: colony.season(),
    first_late_ring: colony.next_ring,
    first_followers: flocks.size,
    followers: flocks.size,
    trend: [flocks.size],
  }
}

fn Ghost.survey(edit self, colony: Colony) {
  if @fate is :straightened(_) { return }

  @followers = followers_of(@feature, colony).size
  if @trend.size == longest_trend { _ = @trend.remove(0) }
  @trend.push(@followers)
  if @followers * 6 < @first_followers {
    @fate = :straightened(colony.season())
  } else if colony.birds.all(bird => bird.ring >= @first_late_ring) {
    @fate = :tradition
  }
}

fn Ghost.has_faded(self, season: Int) -> Bool {
  @fate is :straightened(since) and season - since >= seasons_to_fade
}

// A feature as it was when it came to rest, and the tick at which it did.
data Anchor { feature: Feature, since: Int }

pub type Haunting {
  pub readonly ghosts: List<Ghost> = [],
  anchors: List<Anchor> = [],
  next_id: Int = 0,
}

pub fn Haunting.new() -> Haunting { Haunting {} }

// Leaves a ghost for each settled feature that has gone, or has been moved off its spot.
pub fn Haunting.notice_changes(edit self, land: Land, colony: Colony) {
  for anchor in replace(edit @anchors, []) {
    was = anchor.feature
    if land.features.any(feature => feature.id == was.id and was.covers(feature.at)) {
      @anchors.push(anchor)
    } else if colony.ticks - anchor.since >= ticks_to_settle {
      @raise(was, colony)
    }
  }

  for feature in land.features {
    if @anchors.any(anchor => anchor.feature.id == feature.id) { continue }
    @anchors.push(Anchor { feature, since: colony.ticks })
  }
}

fn Haunting.raise(edit self, feature: Feature, colony: Colony) {
  ghost = Ghost.of(@next_id, feature, colony) else return
  @next_id += 1
  if @ghosts.size == most_ghosts {
    _ = @ghosts.remove(@ghosts.find_where(it => it.fate is :straightened(_)) else 0)
  }

  @ghosts.push(ghost)
}

// This is called after each tick.
pub fn Haunting.watch(edit self, land: Land, colony: Colony) {
  @notice_changes(land, colony)

  // A bend isn't pointless once its cause is back.
  for anchor in @anchors {
    if colony.ticks - anchor.since != ticks_to_settle { continue }
    back = anchor.feature
    @ghosts.retain(ghost => ghost.feature.kind != back.kind or not back.covers(ghost.feature.at))
  }

  @ghosts.retain(ghost => not ghost.has_faded(colony.season()))

  // The ghosts take turns, so that no one tick is slow.
  for edit ghost in @ghosts {
    if (colony.ticks + ghost.id * 3) % ticks_per_survey == 0 { ghost.survey(colony) }
  }
}
