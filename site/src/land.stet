// The land that the pigeons cross: what stands on it, what can be seen, and what flying costs.
import ./landmarks { Countryside, Landmark }
import ./place { Meters, Place }

// In clear air, a bird can make out a landmark well enough to learn it from this far away.
pub const sight = 400

// The things that the viewer can move. A tower's radius is that of the warm air that rises round
// it.
pub table FeatureKind | label: Str | radius: Meters {
  tower               | "Tower"    | 800
  lake                | "Lake"     | 1000
  fog                 | "Fog"      | 1200
}

pub data Feature { id: Int, kind: FeatureKind, at: Place }

pub fn Feature.covers(self, place: Place) -> Bool { place.is_within(@kind.radius, @at) }

// The map is the part of the countryside that's this near to the loft. All of it is in view with no
// zoom, and a bird can fly home from any of it.
const map_half_width = 8400
const map_half_height = 5400

// Whatever is put down goes here, be it a feature or a carried bird.
pub fn on_the_map(place: Place) -> Place {
  Place {
    x: place.x.clamp(-map_half_width, map_half_width),
    y: place.y.clamp(-map_half_height, map_half_height),
  }
}

pub data Land { countryside: Countryside, features: List<Feature> = [] }

pub fn Land.is_under(self, kind: FeatureKind, place: Place) -> Bool {
  claim result == any it in @features { it.kind == kind and it.at.is_within(kind.radius, place) }

  @features.any(feature => feature.kind == kind and feature.covers(place))
}

// A landmark is in sight if it's there today, it's near, and there's no fog at either end.
pub spec fn is_in_sight(land: Land, from: Place, landmark: Landmark) -> Bool {
  is_tower = landmark.kind == :tower
    and land.features.any(feature => feature.kind == :tower and feature.at == landmark.at)
  is_on_dry_land =
    land.countryside.landmarks.has(landmark) and not land.is_under(:lake, landmark.at)
  (is_tower or is_on_dry_land)
    and from.is_within(400, landmark.at)
    and not land.is_under(:fog, from)
    and not land.is_under(:fog, landmark.at)
}

// Returns the landmark that a bird would notice from here. A tower outdoes anything nearer.
pub fn Land.landmark_seen(self, from: Place) -> Landmark? {
  claim if result is some(landmark) { is_in_sight(self, from, landmark) }

  // Birds aren't blind. One notices a tower if any is in sight, and otherwise the closest fixed
  // landmark if that is.
  spec sees_a_tower = any it in @features {
    it.kind == :tower and is_in_sight(self, from, Landmark { kind: :tower, at: it.at })
  }

  spec closest = @countryside.landmark_near(from)
  claim if sees_a_tower {
    result?.kind == :tower
  } else {
    result == (if is_in_sight(self, from, closest) { some(closest) } else { none })
  }

  if @is_under(:fog, from) { return none }
  tower = @features.first_where(it => it.kind == :tower and @can_make_out(it.at, from))
  if tower is some(found) { return Landmark { kind: :tower, at: found.at } }

  landmark = @countryside.landmark_near(from)
  if not @can_make_out(landmark.at, from) or @is_under(:lake, landmark.at) { return none }
  landmark
}

fn Land.can_make_out(self, spot: Place, from: Place) -> Bool {
  from.is_within(sight, spot) and not @is_under(:fog, spot)
}

// The energy of one stroke of flight. Air sinks over water and rises round a tower, fog makes a
// bird hesitate, and one that's alone has to keep its own watch for hawks.
pub fn Land.effort(self, place: Place, is_alone: Bool) -> Int {
  claim 1 <= result <= 40

  spec extras = (if @is_under(:fog, place) { 6 } else { 0 }) + (if is_alone { 2 } else { 0 })
  claim match (@is_under(:lake, place), @is_under(:tower, place)) {
    (false, false) => result == 10 + extras
    (false, true) => result == 2 + extras
    (true, _) => result == 30 + extras
  }

  air = if @is_under(:lake, place) { 30 } else if @is_under(:tower, place) { 2 } else { 10 }
  air + (if @is_under(:fog, place) { 6 } else { 0 }) + (if is_alone { 2 } else { 0 })
}
