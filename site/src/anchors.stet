// An anchor watches a tower or a lake while it stands, so that its ghost can be left in the right
// place when it goes.
import ./bird { Flock }
import ./colony { Colony, ticks_per_season }
import ./ghosts { Ghost, is_worth_watching }
import ./land { Feature, Land }
import ./ways { Ways }

// Something that's only dragged across a route hasn't caused any bend that's there.
pub const ticks_to_settle = ticks_per_season / 2

// Follows a tower or a lake until it's taken away. `feature` is how the birds last met it, as they
// have since it `moved`. It's nudged from where it last `rested`, and the nudges began from
// `first`. Until it has rested anywhere, `put` is how it was put down. `old_ways` are the ways that
// birds flew before it came.
pub data Anchor {
  feature: Feature,
  moved: Int,
  rested: Feature,
  first: Feature,
  put: Feature?,
  came: Int,
  old_ways: Ways,
}

pub fn Anchor.new(feature: Feature, colony: Colony) -> Anchor {
  (moved, came, old_ways) = (colony.ticks, colony.ticks, Ways.of(colony))
  Anchor { feature, moved, rested: feature, first: feature, put: feature, came, old_ways }
}

pub fn Anchor.is_settled(self, tick: Int) -> Bool { tick - @came >= ticks_to_settle }

// This is false if the feature has gone, or has been taken off its spot and not just nudged.
pub fn Anchor.holds(self, land: Land, tick: Int) -> Bool {
  land.features.any(it => it.id == @feature.id and (not @is_settled(tick) or @rested.covers(it.at)))
}

// Birds have now flown over the land as it was left at that tick.
pub fn Anchor.follow(edit self, land: Land, tick: Int) {
  feature = land.features.first_where(it => it.id == @feature.id) else return
  if not @is_settled(tick) { (@rested, @first) = (feature, feature) }
  if feature != @feature { (@feature, @moved) = (feature, tick) }
}

// Where its ghost may go, best first. A nudge doesn't count until birds have caught up with it.
pub fn Anchor.spots(self) -> List<Feature> {
  if @put is some(put) and put.covers(@rested.at) { [put] } else { [@rested, @first] }
}

// It has come to rest on the ghost's spot, and accounts for most of its followers. A lake must also
// block their old way, or birds that were sent round its far side would seem to bend for it.
pub fn Anchor.is_cause_of(self, ghost: Ghost, colony: Colony) -> Bool {
  colony.ticks - @moved >= ticks_to_settle
    and @feature.kind == ghost.feature.kind
    and @feature.covers(ghost.feature.at)
    and is_most(ghost.old_ways.blocked_by(@feature), ghost.old_ways.blocked_by(ghost.feature))
    and is_most(ghost.followers_of(@feature, colony), ghost.followers_of(ghost.feature, colony))
}

fn is_most(share: Int, whole: Int) -> Bool { share * 4 >= whole * 3 }

// A flock that bent for the feature where it `was`, and still does, isn't back on its own way yet.
// The anchor keeps its own ways if they show more of the bend.
pub fn Anchor.carry_on(edit self, was: Feature, old_ways: Ways, colony: Colony) {
  for flock in Flock.all {
    followers =
      min(old_ways.followers(was, flock, colony), old_ways.followers(@feature, flock, colony))
    if not is_worth_watching(followers, colony) { continue }
    if followers > @old_ways.followers(@feature, flock, colony) {
      @old_ways.take_over(flock, old_ways)
    }
  }
}
