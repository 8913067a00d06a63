// An anchor watches a tower or a lake while it stands, so that its ghost can be left in the right
// place when it goes. Shifting a thing by its radius or less is a nudge, and any more is a move.
import ./bird { Flock }
import ./colony { Colony, ticks_per_season }
import ./ghosts { Ghost, is_worth_watching }
import ./land { Feature, Land }
import ./place { Place }
import ./ways { Ways }

// Birds take this long to catch up with a thing. Once it has stood on one spot for that long, it
// has rested there.
const ticks_to_catch_up = ticks_per_season / 2

// A thing goes through these in order.
type Stage =
  // It was `put` down only `age` ticks ago, and may still be being dragged into place.
  | arriving(put: Place, age: Int)
  // It has been on the map long enough, and had `arrived` on this spot by then. But it has been
  // shifted too often to have rested anywhere.
  | unrested(put: Place, arrived: Place)
  // It has been nudged from the spot where it `first` was to the one where it `last` rested.
  | rested(first: Place, last: Place)

// `feature` is the thing as birds last flew over it, which they've done for `ticks_on_its_spot` in
// a row. `old_ways` are the ways that they flew before it came.
pub type Anchor {
  pub readonly feature: Feature,
  ticks_on_its_spot: Int = 0,
  stage: Stage,
  old_ways: Ways,
}

// What a thing leaves behind it. Its ghost goes on the first of the `spots` that enough birds bend
// for, compared with the `old_ways`.
pub data Vacancy { spots: List<Feature>, old_ways: Ways }

pub fn Anchor.new(feature: Feature, colony: Colony) -> Anchor {
  Anchor { feature, stage: :arriving(feature.at, 0), old_ways: Ways.of(colony) }
}

fn Anchor.feature_at(self, at: Place) -> Feature { Feature { ..@feature, at } }

// This is false if the thing has gone, or has been moved off its spot and not just nudged.
pub fn Anchor.holds(self, land: Land) -> Bool {
  feature = land.features.first_where(it => it.id == @feature.id) else return false
  match @stage {
    :arriving(_, _) => true
    :unrested(_, spot) | :rested(_, spot) => feature.covers(spot)
  }
}

// What's left once the anchor no longer holds. That's never on a spot that the thing had only just
// been nudged to, since birds hadn't caught up with it there.
pub fn Anchor.vacancy(self) -> Vacancy {
  spots: List<Place> = match @stage {
    // Something that's only dragged across a route hasn't caused any bend that's there.
    :arriving(_, _) => []
    // No nudge has counted yet, so it's still where it was put, unless it was dragged into place.
    :unrested(put, arrived) => [if @feature_at(put).covers(arrived) { put } else { arrived }]
    // The nudges may have drawn it out of the birds' way, and left their bend where they began.
    :rested(first, last) => [last, first]
  }

  Vacancy { spots: spots.map(at => @feature_at(at)), old_ways: @old_ways }
}

// Birds have just flown one more tick over this land.
pub fn Anchor.follow(edit self, land: Land) {
  feature = land.features.first_where(it => it.id == @feature.id) else return
  if feature != @feature { (@feature, @ticks_on_its_spot) = (feature, 0) }
  @ticks_on_its_spot += 1
  if @stage is :arriving(put, age) {
    is_old_enough = age + 1 >= ticks_to_catch_up
    @stage = if is_old_enough { :unrested(put, feature.at) } else { :arriving(put, age + 1) }
  }
}

// Notes the spot if birds have just caught up with the thing there. If its nudges then add up to a
// move, it begins afresh, and this returns what it has left behind.
pub fn Anchor.rest_if_caught_up(edit self, colony: Colony) -> Vacancy? {
  claim @feature == old @feature

  (first, last) = match @stage {
    :arriving(_, _) => return none
    :unrested(_, arrived) => (arrived, arrived)
    :rested(began, rested) => (began, rested)
  }

  if @ticks_on_its_spot != ticks_to_catch_up { return none }
  if @feature.covers(first) {
    @stage = :rested(first, @feature.at)
    return none
  }

  @stage = :rested(@feature.at, @feature.at)
  old_ways = replace(edit @old_ways, Ways.of(colony))
  @inherit_bend(@feature_at(last), old_ways, colony)
  Vacancy { spots: [@feature_at(first)], old_ways }
}

// It has rested on the ghost's spot, and accounts for most of its followers. A lake must also block
// their old way, or birds that were sent round its far side would seem to bend for it.
pub fn Anchor.is_cause_of(self, ghost: Ghost, colony: Colony) -> Bool {
  @ticks_on_its_spot >= ticks_to_catch_up
    and @feature.kind == ghost.feature.kind
    and @feature.covers(ghost.feature.at)
    and is_most(ghost.old_ways.blocked_by(@feature), ghost.old_ways.blocked_by(ghost.feature))
    and is_most(ghost.followers_of(@feature, colony), ghost.followers_of(ghost.feature, colony))
}

fn is_most(share: Int, whole: Int) -> Bool { share * 4 >= whole * 3 }

// A flock that bent for a thing where it `was`, and now does for this one, is still compared with
// its `old_ways` from before that. The anchor keeps its own ways if they show more of the bend.
pub fn Anchor.inherit_bend(edit self, was: Feature, old_ways: Ways, colony: Colony) {
  for flock in Flock.all {
    followers =
      min(old_ways.followers(was, flock, colony), old_ways.followers(@feature, flock, colony))
    if not is_worth_watching(followers, colony) { continue }
    if followers > @old_ways.followers(@feature, flock, colony) {
      @old_ways.take_over(flock, old_ways)
    }
  }
}
