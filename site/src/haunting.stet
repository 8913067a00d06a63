// The notebook's ghosts: when one is left, when it's counted, and when it's dropped.
import ./anchors { Anchor, Vacancy }
import ./colony { Colony }
import ./ghosts { Ghost, is_called }
import ./land { Feature, Land }

pub type Haunting {
  pub readonly ghosts: List<Ghost> = [],
  anchors: List<Anchor> = [],
  next_id: Int = 0,
}
  claim every ghost in @ghosts { ghost.id < @next_id }
  // No two ghosts have the same flock, kind and number.
  claim every later in 0..@ghosts.size {
    every earlier in 0..later {
      not is_called(@ghosts[earlier], @ghosts[later], @ghosts[later].number)
    }
  }

pub fn Haunting.new() -> Haunting { Haunting {} }

// A bend that birds still fly keeps its ghost, unless a thing of its kind stands on the spot again.
spec fn loses_no_bend(before: Haunting, after: Haunting, land: Land) -> Bool {
  every ghost in before.ghosts {
    after.ghosts.any(it => it.id == ghost.id and it.feature == ghost.feature)
      or ghost.fate is :straightened(_)
      or land.features.any(it => is_on_its_spot(it, ghost))
  }
}

spec fn is_on_its_spot(feature: Feature, ghost: Ghost) -> Bool {
  feature.kind == ghost.feature.kind and feature.covers(ghost.feature.at)
}

spec fn keeps_every_ghost(before: Haunting, after: Haunting) -> Bool {
  every ghost in before.ghosts { after.ghosts.any(it => identical(it, ghost)) }
}

// This is called after each tick.
pub fn Haunting.watch(edit self, land: Land, colony: Colony) {
  claim loses_no_bend(old self, self, land)

  @follow_things(land)
  @notice_changes(land, colony)
  @rest_things(colony)
  @drop_faded_ghosts(colony.season())
  @drop_explained_ghosts(colony, ghost => ghost.has_its_turn(colony.ticks))
  @survey_ghosts(colony)
}

// ## The things that stand

fn Haunting.follow_things(edit self, land: Land) {
  claim identical(@ghosts, old @ghosts)
  claim every anchor in @anchors {
    if land.features.any(it => it.id == anchor.feature.id) { land.features.has(anchor.feature) }
  }

  for edit anchor in @anchors { anchor.follow(land) }
}

// Leaves a ghost for each thing that has gone, or has been moved off its spot, and anchors each
// that's new. A nudge changes nothing here, since no bird meets it until the next tick.
pub fn Haunting.notice_changes(edit self, land: Land, colony: Colony) {
  claim keeps_every_ghost(old self, self)
  claim every anchor in @anchors {
    land.features.has(anchor.feature)
      or ((old @anchors).any(it => it.feature == anchor.feature)
        and land.features.any(it => it.id == anchor.feature.id))
  }

  first_new_id = @next_id
  vacancies = @anchors.filter(anchor => not anchor.holds(land)).map(anchor => anchor.vacancy())
  @anchors.retain(anchor => anchor.holds(land))
  for vacancy in vacancies { @leave_ghost(vacancy, colony) }

  for feature in land.features {
    if feature.kind == :fog or @anchors.any(anchor => anchor.feature.id == feature.id) { continue }
    @anchors.push(Anchor(feature, colony))
  }

  @drop_explained_ghosts(colony, ghost => ghost.id >= first_new_id)
}

fn Haunting.rest_things(edit self, colony: Colony) {
  claim keeps_every_ghost(old self, self)
  claim @anchors.map(it => it.feature) == old @anchors.map(it => it.feature)

  for k in 0..@anchors.size {
    if @anchors[k].rest_if_caught_up(colony) is some(vacancy) { @leave_ghost(vacancy, colony) }
  }
}

// ## The ghosts

// There's none if too few birds bend for each of the spots.
fn Haunting.leave_ghost(edit self, vacancy: Vacancy, colony: Colony) {
  claim keeps_every_ghost(old self, self) and identical(@anchors, old @anchors)

  for spot in vacancy.spots {
    var ghost = Ghost.of(@next_id, spot, vacancy.old_ways, colony) else continue
    ghost.number = ghost.free_number(@ghosts)
    @next_id += 1
    @ghosts.push(ghost)
    return
  }
}

fn Haunting.drop_faded_ghosts(edit self, season: Int) {
  @ghosts.retain(ghost => not ghost.has_faded(season))
}

// A bend isn't pointless while it has a cause, so its ghost goes, and the cause inherits the bend.
// Finding one takes a count, so only some ghosts are tried.
fn Haunting.drop_explained_ghosts(edit self, colony: Colony, is_tried: fn(Ghost) -> Bool) {
  claim @anchors.map(it => it.feature) == old @anchors.map(it => it.feature)
  claim every ghost in old @ghosts {
    @ghosts.any(it => identical(it, ghost))
      or (is_tried(ghost) and (old @anchors).any(it => is_on_its_spot(it.feature, ghost)))
  }

  spec ghosts = @ghosts
  for at, ghost in replace(edit @ghosts, []) {
    // No ghost that's still to come has the name of one that has been kept.
    invariant every kept in @ghosts {
      every later in at..ghosts.size { not is_called(kept, ghosts[later], ghosts[later].number) }
    }

    if is_tried(ghost) and @anchors.find_where(it => it.is_cause_of(ghost, colony)) is some(k) {
      @anchors[k].inherit_bend(ghost.feature, ghost.old_ways, colony)
    } else {
      @ghosts.push(ghost)
    }
  }
}

fn Haunting.survey_ghosts(edit self, colony: Colony) {
  for edit ghost in @ghosts {
    if ghost.has_its_turn(colony.ticks) { ghost.survey(colony) }
  }
}
