// A ghost is the place where a tower or a lake used to be, and the count of birds that still bend
// for it. Ghosts are the viewer's bookkeeping, and no bird can see one.
import ./bird { Bird, Flock }
import ./colony { Colony, ticks_per_season }
import ./land { Feature, Land }
import ./ways { Ways }

const ticks_per_survey = 24
const longest_trend = 240

// Something that's only dragged across a route hasn't caused any bend that's there.
const ticks_to_settle = ticks_per_season / 2

// A straightened detour stays on show for this many seasons.
const seasons_to_fade = 8

// A detour is `remembered` while a bird lives that was there before its cause went. After that it's
// a `tradition`, until all but a few have `straightened` it.
pub type Fate = remembered | tradition | straightened(season: Int)

// Birds whose rings are below `first_late_ring` were alive when it went. `trend` has the latest
// counts of its followers, and `old_ways` are the ways that birds flew before it came. `number`
// tells it from others of its name. A tower `is_on_a_route` if, at the last count, a living bird's
// route had it or another in its place.
pub data Ghost {
  key id: Int,
  feature: Feature,
  flock: Flock,
  season: Int,
  first_late_ring: Int,
  first_followers: Int,
  followers: Int,
  trend: List<Int>,
  old_ways: Ways,
  fate: Fate = :remembered,
  number: Int = 1,
  is_on_a_route: Bool = false,
}

pub fn Ghost.title(self) -> Text {
  name = "{@flock.label}’s {@feature.kind.name}"
  if @number == 1 { name } else { "{name} ({@number})" }
}

spec fn is_called(ghost: Ghost, namesake: Ghost, number: Int) -> Bool {
  ghost.flock == namesake.flock
    and ghost.feature.kind == namesake.feature.kind
    and ghost.number == number
}

fn Ghost.free_number(self, others: [Ghost]) -> Int {
  claim result >= 1 and not others.any(it => is_called(it, self, result))
  claim every lower in 1..result { others.any(it => is_called(it, self, lower)) }

  namesakes = others.filter(it => it.flock == @flock and it.feature.kind == @feature.kind)
  var number = 1
  while namesakes.any(it => it.number == number) { number += 1 }
  number
}

fn is_worth_watching(followers: Int, colony: Colony) -> Bool { followers * 50 >= colony.birds.size }

// Returns none if too few birds bend for the feature.
fn Ghost.of(id: Int, feature: Feature, ways: Ways, colony: Colony) -> Ghost? {
  claim if result is some(ghost) {
    ghost.feature == feature
      and ghost.fate == :remembered
      and ghost.first_followers == ghost.followers
      and ghost.followers * 50 >= colony.birds.size
  }

  // The birds that are alive now count as from its time, and any that come later don't.
  claim if result is some(ghost) {
    ghost.first_late_ring == colony.next_ring
      and every bird in colony.birds { bird.ring < ghost.first_late_ring }
  }

  var old_ways = ways
  if feature.kind == :lake { old_ways.allow_for_latecomers(feature, colony) }
  counts = Flock.all.map(flock => old_ways.followers(feature, flock, colony))
  followers = counts.sum()
  if not is_worth_watching(followers, colony) { return none }
  Ghost {
    id,
    feature,
    flock: try Flock.all.max_by(flock => counts[Int(flock)]),
    season: colony.season(),
    first_late_ring: colony.next_ring,
    first_followers: followers,
    followers,
    trend: [followers],
    old_ways,
  }
}

// How many birds bend for a feature, compared with the ways from before this ghost's own came.
fn Ghost.followers_of(self, feature: Feature, colony: Colony) -> Int {
  Flock.all.sum(flock => @old_ways.followers(feature, flock, colony))
}

pub fn Ghost.is_followed_by(self, perch: Size, colony: Colony) -> Bool {
  @old_ways.who_bends(@feature, colony.birds[perch].flock, colony).has(perch)
}

// The perch of the follower with the highest ring, of those that have routes of their own.
pub fn Ghost.newest_follower(self, colony: Colony) -> Size? {
  Flock.all
    .flat_map(flock => @old_ways.who_bends(@feature, flock, colony))
    .filter(perch => colony.birds[perch].knows_the_way())
    .max_by(perch => colony.birds[perch].ring)
}

// The ghosts take turns to be counted, so that no one tick is slow.
fn Ghost.has_its_turn(self, tick: Int) -> Bool { (tick + @id * 3) % ticks_per_survey == 0 }

fn remembers_a_tower_by(feature: Feature, bird: Bird) -> Bool {
  bird.memory.route?.landmarks.any(it => it.kind == :tower and feature.covers(it.at)) == true
}

fn Ghost.survey(edit self, colony: Colony) {
  spec is_remembered = any bird in colony.birds { bird.ring < old @first_late_ring }
  claim @id == old @id and @feature == old @feature
  claim @flock == old @flock and @number == old @number
  claim @first_followers == old @first_followers and @first_late_ring == old @first_late_ring
  claim if old @fate is :straightened(_) {
    identical(self, old self)
  } else if @followers * 6 < @first_followers {
    @fate == :straightened(colony.season())
  } else {
    @fate == (if is_remembered { old @fate } else { Fate.tradition })
  }

  spec has_a_tower_here = any bird in colony.birds {
    bird.memory.route is some(route)
      and any it in route.landmarks { it.kind == :tower and it.at.is_within(800, old @feature.at) }
  }

  claim if @fate == :tradition {
    @is_on_a_route == (@feature.kind == :tower and has_a_tower_here)
  }

  if @fate is :straightened(_) { return }

  @followers = @followers_of(@feature, colony)
  if @trend.size == longest_trend { _ = @trend.remove(0) }
  @trend.push(@followers)
  @is_on_a_route =
    @feature.kind == :tower and colony.birds.any(bird => remembers_a_tower_by(@feature, bird))
  if @followers * 6 < @first_followers {
    @fate = :straightened(colony.season())
  } else if colony.birds.all(bird => bird.ring >= @first_late_ring) {
    @fate = :tradition
  }
}

fn Ghost.has_faded(self, season: Int) -> Bool {
  @fate is :straightened(since) and season - since >= seasons_to_fade
}

// Follows a tower or a lake until it's taken away. `feature` is how the birds last met it, as they
// have since it `moved`. It's nudged from where it last `rested`, and the nudges began from
// `first`. Until it has rested anywhere, `put` is how it was put down. `old_ways` are the ways that
// birds flew before it came.
data Anchor {
  feature: Feature,
  moved: Int,
  rested: Feature,
  first: Feature,
  put: Feature?,
  came: Int,
  old_ways: Ways,
}

fn Anchor.new(feature: Feature, colony: Colony) -> Anchor {
  (moved, came, old_ways) = (colony.ticks, colony.ticks, Ways.of(colony))
  Anchor { feature, moved, rested: feature, first: feature, put: feature, came, old_ways }
}

fn Anchor.is_settled(self, tick: Int) -> Bool { tick - @came >= ticks_to_settle }

// This is false if the feature has gone, or has been taken off its spot and not just nudged.
fn Anchor.holds(self, land: Land, tick: Int) -> Bool {
  land.features.any(it => it.id == @feature.id and (not @is_settled(tick) or @rested.covers(it.at)))
}

// Birds have now flown over the land as it was left at that tick.
fn Anchor.follow(edit self, land: Land, tick: Int) {
  feature = land.features.first_where(it => it.id == @feature.id) else return
  if not @is_settled(tick) { (@rested, @first) = (feature, feature) }
  if feature != @feature { (@feature, @moved) = (feature, tick) }
}

// Where its ghost may go, best first. A nudge doesn't count until birds have caught up with it.
fn Anchor.spots(self) -> List<Feature> {
  if @put is some(put) and put.covers(@rested.at) { [put] } else { [@rested, @first] }
}

// It has come to rest on the ghost's spot, and accounts for most of its followers. A lake must also
// block their old way, or birds that were sent round its far side would seem to bend for it.
fn Anchor.is_cause_of(self, ghost: Ghost, colony: Colony) -> Bool {
  colony.ticks - @moved >= ticks_to_settle
    and @feature.kind == ghost.feature.kind
    and @feature.covers(ghost.feature.at)
    and is_most(ghost.old_ways.blocked_by(@feature), ghost.old_ways.blocked_by(ghost.feature))
    and is_most(ghost.followers_of(@feature, colony), ghost.followers_of(ghost.feature, colony))
}

fn is_most(share: Int, whole: Int) -> Bool { share * 4 >= whole * 3 }

// A flock that bent for the feature where it `was`, and still does, isn't back on its own way yet.
// The anchor keeps its own ways if they show more of the bend.
fn Anchor.carry_on(edit self, was: Feature, old_ways: Ways, colony: Colony) {
  for flock in Flock.all {
    followers =
      min(old_ways.followers(was, flock, colony), old_ways.followers(@feature, flock, colony))
    if not is_worth_watching(followers, colony) { continue }
    if followers > @old_ways.followers(@feature, flock, colony) {
      @old_ways.take_over(flock, old_ways)
    }
  }
}

pub type Haunting {
  pub readonly ghosts: List<Ghost> = [],
  anchors: List<Anchor> = [],
  next_id: Int = 0,
}
  claim every ghost in @ghosts { ghost.id < @next_id }
  // No two ghosts have the same flock, kind and number.
  claim every later in 0..@ghosts.size {
    every earlier in 0..later {
      not is_called(@ghosts[earlier], @ghosts[later], @ghosts[later].number)
    }
  }

pub fn Haunting.new() -> Haunting { Haunting {} }

// A bend that birds still fly keeps its ghost, unless a thing of its kind stands on the spot again.
spec fn loses_no_bend(before: Haunting, after: Haunting, land: Land) -> Bool {
  every ghost in before.ghosts {
    after.ghosts.any(it => it.id == ghost.id and it.feature == ghost.feature)
      or ghost.fate is :straightened(_)
      or land.features.any(it => is_on_its_spot(it, ghost))
  }
}

spec fn is_on_its_spot(feature: Feature, ghost: Ghost) -> Bool {
  feature.kind == ghost.feature.kind and feature.covers(ghost.feature.at)
}

spec fn keeps_every_ghost(before: Haunting, after: Haunting) -> Bool {
  every ghost in before.ghosts { after.ghosts.any(it => identical(it, ghost)) }
}

// Leaves a ghost for each settled feature that has gone, or has been moved off its spot. A nudge
// changes nothing here, since no bird meets it until the next tick.
pub fn Haunting.notice_changes(edit self, land: Land, colony: Colony) {
  claim keeps_every_ghost(old self, self)
  claim every anchor in @anchors {
    land.features.has(anchor.feature)
      or ((old @anchors).any(it => it.feature == anchor.feature)
        and land.features.any(it => it.id == anchor.feature.id))
  }

  first_new_id = @next_id
  for anchor in replace(edit @anchors, []) {
    if anchor.holds(land, colony.ticks) { @anchors.push(anchor) } else { @let_go(anchor, colony) }
  }

  for feature in land.features {
    if feature.kind == :fog or @anchors.any(anchor => anchor.feature.id == feature.id) { continue }
    @anchors.push(Anchor(feature, colony))
  }

  @lay_ghosts(colony, ghost => ghost.id >= first_new_id)
}

// A bend isn't pointless while it has a cause. That takes a count, so only some ghosts are tried.
fn Haunting.lay_ghosts(edit self, colony: Colony, is_tried: fn(Ghost) -> Bool) {
  claim @anchors.map(it => it.feature) == old @anchors.map(it => it.feature)
  claim every ghost in old @ghosts {
    @ghosts.any(it => identical(it, ghost))
      or (is_tried(ghost) and (old @anchors).any(it => is_on_its_spot(it.feature, ghost)))
  }

  spec ghosts = @ghosts
  for at, ghost in replace(edit @ghosts, []) {
    // No ghost that's still to come has the name of one that has been kept.
    invariant every kept in @ghosts {
      every later in at..ghosts.size { not is_called(kept, ghosts[later], ghosts[later].number) }
    }

    if is_tried(ghost) and @anchors.find_where(it => it.is_cause_of(ghost, colony)) is some(k) {
      @anchors[k].carry_on(ghost.feature, ghost.old_ways, colony)
    } else {
      @ghosts.push(ghost)
    }
  }
}

fn Haunting.let_go(edit self, anchor: Anchor, colony: Colony) {
  claim keeps_every_ghost(old self, self) and identical(@anchors, old @anchors)

  if not anchor.is_settled(colony.ticks) { return }
  for spot in anchor.spots() {
    if @raise(spot, anchor.old_ways, colony) { return }
  }
}

// Returns whether enough birds bend for the feature to leave a ghost.
fn Haunting.raise(edit self, feature: Feature, old_ways: Ways, colony: Colony) -> ignorable Bool {
  var ghost = Ghost.of(@next_id, feature, old_ways, colony) else return false
  ghost.number = ghost.free_number(@ghosts)
  @next_id += 1
  @ghosts.push(ghost)
  true
}

fn Haunting.bring_to_rest(edit self, edit anchor: Anchor, colony: Colony) {
  claim keeps_every_ghost(old self, self) and anchor.feature == old anchor.feature

  was = replace(edit anchor.rested, anchor.feature)
  anchor.put = none

  // Nudges add up to a move.
  if not anchor.first.covers(anchor.feature.at) {
    old_ways = replace(edit anchor.old_ways, Ways.of(colony))
    @raise(replace(edit anchor.first, anchor.feature), old_ways, colony)
    anchor.carry_on(was, old_ways, colony)
  }
}

// This is called after each tick.
pub fn Haunting.watch(edit self, land: Land, colony: Colony) {
  claim loses_no_bend(old self, self, land)

  for edit anchor in @anchors { anchor.follow(land, colony.ticks - 1) }
  prove every anchor in @anchors {
    if land.features.any(it => it.id == anchor.feature.id) { land.features.has(anchor.feature) }
  }

  @notice_changes(land, colony)
  prove every anchor in @anchors { land.features.has(anchor.feature) }
  var anchors = replace(edit @anchors, [])
  for edit anchor in anchors {
    if colony.ticks - anchor.moved == ticks_to_settle { @bring_to_rest(edit anchor, colony) }
  }

  @anchors = anchors
  @ghosts.retain(ghost => not ghost.has_faded(colony.season()))
  @lay_ghosts(colony, ghost => ghost.has_its_turn(colony.ticks))
  for edit ghost in @ghosts {
    if ghost.has_its_turn(colony.ticks) { ghost.survey(colony) }
  }
}
