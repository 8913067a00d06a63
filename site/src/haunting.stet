// The notebook's ghosts: when one is left, when it's counted, and when it's dropped.
import ./anchors { Anchor, ticks_to_settle }
import ./colony { Colony }
import ./ghosts { Ghost, is_called }
import ./land { Feature, Land }
import ./ways { Ways }

pub type Haunting {
  pub readonly ghosts: List<Ghost> = [],
  anchors: List<Anchor> = [],
  next_id: Int = 0,
}
  claim every ghost in @ghosts { ghost.id < @next_id }
  // No two ghosts have the same flock, kind and number.
  claim every later in 0..@ghosts.size {
    every earlier in 0..later {
      not is_called(@ghosts[earlier], @ghosts[later], @ghosts[later].number)
    }
  }

pub fn Haunting.new() -> Haunting { Haunting {} }

// A bend that birds still fly keeps its ghost, unless a thing of its kind stands on the spot again.
spec fn loses_no_bend(before: Haunting, after: Haunting, land: Land) -> Bool {
  every ghost in before.ghosts {
    after.ghosts.any(it => it.id == ghost.id and it.feature == ghost.feature)
      or ghost.fate is :straightened(_)
      or land.features.any(it => is_on_its_spot(it, ghost))
  }
}

spec fn is_on_its_spot(feature: Feature, ghost: Ghost) -> Bool {
  feature.kind == ghost.feature.kind and feature.covers(ghost.feature.at)
}

spec fn keeps_every_ghost(before: Haunting, after: Haunting) -> Bool {
  every ghost in before.ghosts { after.ghosts.any(it => identical(it, ghost)) }
}

// Leaves a ghost for each settled feature that has gone, or has been moved off its spot. A nudge
// changes nothing here, since no bird meets it until the next tick.
pub fn Haunting.notice_changes(edit self, land: Land, colony: Colony) {
  claim keeps_every_ghost(old self, self)
  claim every anchor in @anchors {
    land.features.has(anchor.feature)
      or ((old @anchors).any(it => it.feature == anchor.feature)
        and land.features.any(it => it.id == anchor.feature.id))
  }

  first_new_id = @next_id
  for anchor in replace(edit @anchors, []) {
    if anchor.holds(land, colony.ticks) { @anchors.push(anchor) } else { @let_go(anchor, colony) }
  }

  for feature in land.features {
    if feature.kind == :fog or @anchors.any(anchor => anchor.feature.id == feature.id) { continue }
    @anchors.push(Anchor(feature, colony))
  }

  @lay_ghosts(colony, ghost => ghost.id >= first_new_id)
}

// A bend isn't pointless while it has a cause. That takes a count, so only some ghosts are tried.
fn Haunting.lay_ghosts(edit self, colony: Colony, is_tried: fn(Ghost) -> Bool) {
  claim @anchors.map(it => it.feature) == old @anchors.map(it => it.feature)
  claim every ghost in old @ghosts {
    @ghosts.any(it => identical(it, ghost))
      or (is_tried(ghost) and (old @anchors).any(it => is_on_its_spot(it.feature, ghost)))
  }

  spec ghosts = @ghosts
  for at, ghost in replace(edit @ghosts, []) {
    // No ghost that's still to come has the name of one that has been kept.
    invariant every kept in @ghosts {
      every later in at..ghosts.size { not is_called(kept, ghosts[later], ghosts[later].number) }
    }

    if is_tried(ghost) and @anchors.find_where(it => it.is_cause_of(ghost, colony)) is some(k) {
      @anchors[k].carry_on(ghost.feature, ghost.old_ways, colony)
    } else {
      @ghosts.push(ghost)
    }
  }
}

fn Haunting.let_go(edit self, anchor: Anchor, colony: Colony) {
  claim keeps_every_ghost(old self, self) and identical(@anchors, old @anchors)

  if not anchor.is_settled(colony.ticks) { return }
  for spot in anchor.spots() {
    if @raise(spot, anchor.old_ways, colony) { return }
  }
}

// Returns whether enough birds bend for the feature to leave a ghost.
fn Haunting.raise(edit self, feature: Feature, old_ways: Ways, colony: Colony) -> ignorable Bool {
  var ghost = Ghost.of(@next_id, feature, old_ways, colony) else return false
  ghost.number = ghost.free_number(@ghosts)
  @next_id += 1
  @ghosts.push(ghost)
  true
}

fn Haunting.bring_to_rest(edit self, edit anchor: Anchor, colony: Colony) {
  claim keeps_every_ghost(old self, self) and anchor.feature == old anchor.feature

  was = replace(edit anchor.rested, anchor.feature)
  anchor.put = none

  // Nudges add up to a move.
  if not anchor.first.covers(anchor.feature.at) {
    old_ways = replace(edit anchor.old_ways, Ways.of(colony))
    @raise(replace(edit anchor.first, anchor.feature), old_ways, colony)
    anchor.carry_on(was, old_ways, colony)
  }
}

// This is called after each tick.
pub fn Haunting.watch(edit self, land: Land, colony: Colony) {
  claim loses_no_bend(old self, self, land)

  for edit anchor in @anchors { anchor.follow(land, colony.ticks - 1) }
  prove every anchor in @anchors {
    if land.features.any(it => it.id == anchor.feature.id) { land.features.has(anchor.feature) }
  }

  @notice_changes(land, colony)
  prove every anchor in @anchors { land.features.has(anchor.feature) }
  var anchors = replace(edit @anchors, [])
  for edit anchor in anchors {
    if colony.ticks - anchor.moved == ticks_to_settle { @bring_to_rest(edit anchor, colony) }
  }

  @anchors = anchors
  @ghosts.retain(ghost => not ghost.has_faded(colony.season()))
  @lay_ghosts(colony, ghost => ghost.has_its_turn(colony.ticks))
  for edit ghost in @ghosts {
    if ghost.has_its_turn(colony.ticks) { ghost.survey(colony) }
  }
}
