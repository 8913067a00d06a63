// The changes that come to the land by themselves, so that there's always a detour in the making.
// They never touch a feature that the viewer has added or moved.
import random { Rng }
import shading { direction, noise, vec2 }
import ./bird { Flock }
import ./colony { ticks_per_season }
import ./ghosts { Ghost }
import ./land { Feature, FeatureKind, on_the_map }
import ./place { Place }

const ticks_per_change = 4 * ticks_per_season
const elbow_room = 2300

pub type Change = vanishes(Feature) | appears(FeatureKind, Place)

// `ghosts` are the notebook's, once the change has been made.
pub fn Change.news(self, ghosts: [Ghost]) -> Text {
  match self {
    :vanishes(feature) => {
      flock = ghosts.last_where(it => it.feature == feature)?.flock else nearest_flock(feature.at)
      if feature.kind == :tower {
        "A storm has toppled the tower {on_the_way(flock)}."
      } else {
        "The lake {on_the_way(flock)} has dried up."
      }
    }
    :appears(:tower, at) => "A tower has been built {on_the_way(nearest_flock(at))}."
    :appears(_, at) => "A flood has left a lake {on_the_way(nearest_flock(at))}."
  }
}

fn on_the_way(flock: Flock) -> Text { "on the way from {flock.label}" }

// The flock whose straight way home passes nearest, which needn't be the one that bends there.
fn nearest_flock(place: Place) -> Flock {
  Flock.all.max_by(it => it.site.point().normalize_or_zero().dot(place.point()))
    else panic("there are no flocks")
}

// `wild` has the ids of the features that nature may still change, oldest first.
pub type Nature { pub readonly wild: List<Int>, rng: Rng }

pub fn Nature.new(seed: Int, features: [Feature]) -> Nature {
  Nature { wild: features.map(feature => feature.id), rng: random.stream(seed, 1) }
}

pub fn Nature.adopt(edit self, id: Int) { @wild.push(id) }

pub fn Nature.give_up(edit self, id: Int) { @wild.retain(other => other != id) }

// Every few seasons, the oldest tower or lake goes, or a new one comes if there are few left.
pub fn Nature.change_at(edit self, tick: Int, features: [Feature], ghosts: [Ghost]) -> Change? {
  claim @wild == old @wild
  claim if result is some(:vanishes(feature)) { @wild.has(feature.id) }
  claim if result is some(:appears(_, at)) {
    every ghost in ghosts { not ghost.feature.at.is_within(2300, at) }
  }

  if tick % ticks_per_change != 0 { return none }
  mortal = features.filter(feature => feature.kind != :fog and @wild.has(feature.id))
  if mortal.size >= 3 { return :vanishes(mortal[0]) }

  taken = features.filter(it => it.kind != :fog).map(it => it.at) + ghosts.map(it => it.feature.at)
  for _ in 0..20 {
    kind: FeatureKind = if @rng.chance(0.6) { :tower } else { :lake }
    at = @spot_for(kind)
    if not taken.any(other => other.is_within(elbow_room, at)) { return :appears(kind, at) }
  }

  none
}

// A tower makes a detour if it's beside a flock's way home, and a lake if it's right on it.
fn Nature.spot_for(edit self, kind: FeatureKind) -> Place {
  site = Flock.all[@rng.below(Flock.all.size)].site.point()
  aside = if kind == :tower { @rng.between(1200, 1600) } else { @rng.between(100, 400) }
  side: F32 = if @rng.chance(0.5) { 1 } else { -1 }
  Place.nearest_to(site * 0.55 + site.normalize_or_zero().perpendicular() * (F32(aside) * side))
}

// Wild fog circles the loft, wandering in and out as it goes.
pub fn Nature.blow(self, edit features: [Feature], tick: Int) {
  claim features.size == old features.size
  claim every k, was in old features {
    features[k].id == was.id and (features[k] == was or @wild.has(was.id))
  }

  claim every k, was in old features {
    features[k] == was or features[k].at == on_the_map(features[k].at)
  }

  for edit feature in features {
    if feature.kind != :fog or not @wild.has(feature.id) { continue }
    at = feature.at.point()
    outward = at.normalize_or_zero()
    wanted_distance = 2500 + noise(vec2(F32(tick % 1_000_000) / 900, 0.5)) * 4500
    wind = outward.rotate(direction(if at.length() < wanted_distance { 1.1 } else { 2.0 }))
    feature.at = on_the_map(Place.nearest_to(at + wind * 5))
  }
}
