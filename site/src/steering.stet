// Which way a bird wants to fly. The loft is at the origin, so a point's length is how far it is
// from home.
import random { Rng }
import shading { Vec2, direction, noise, saturate }
import ./flight { Flight, stroke }
import ./land { Land }
import ./place { Place, loft }
import ./waters { Water, skirt }

// A tower catches the eye from much farther away than it can be learned from.
const tower_lure: F32 = 3200

// The mood of one outing. `foresight` is how far along its route a bird looks, so more of it cuts
// more corners. `phase` picks the gusts that it meets.
pub data Whim { foresight: F32, is_lured: Bool, phase: F32 }

// `daring` is the share of outings on which birds try a short cut.
pub fn Whim.new(edit rng: Rng, daring: F64) -> Whim {
  foresight = if rng.chance(daring) { 700 + rng.below(1500) } else { 350 }
  Whim { foresight: F32(foresight), is_lured: rng.chance(0.4), phase: F32(rng.float() * 500.0) }
}

// Where a route's chain of landmarks first comes this near to home.
pub fn crossing(route: Flight, from_home: F32) -> Vec2 {
  limit = (max(from_home, 0) * from_home).to_int_clamped()
  stops = route.landmarks
  next = stops.find_where(stop => stop.at.squared_distance(loft) < limit) else stops.size
  outer = if next == 0 { route.track[0] } else { stops[next - 1].at }
  inner = if next == stops.size { loft } else { stops[next].at }
  point_between(outer.point(), inner.point(), from_home)
}

fn point_between(outer: Vec2, inner: Vec2, from_home: F32) -> Vec2 {
  outer.mix(inner, saturate((outer.length() - from_home) / max(outer.length() - inner.length(), 1)))
}

// The point on its route that a bird makes for. One that has strayed rejoins it farther on.
pub fn aim(route: Flight, at: Vec2, whim: Whim) -> Vec2 {
  strayed = (crossing(route, at.length()) - at).length()
  crossing(route, at.length() - whim.foresight - strayed * 1.5)
}

// How far apart two routes are, just ahead of a pair that's flying them.
pub fn disagreement(a: Flight, b: Flight, at: Vec2) -> F32 {
  (crossing(a, at.length() - 300) - crossing(b, at.length() - 300)).length()
}

// The direction to fly in, for a bird that's now on `heading`. One with no goal, or in fog, has
// only its rough compass to go by.
pub fn wish(
  land: Land,
  waters: [Water],
  flight: Flight,
  heading: Vec2,
  goal: Vec2?,
  whim: Whim,
) -> Vec2 {
  at = flight.place().point()
  gust = (noise(Vec2 { x: whim.phase, y: at.length() / 1300 }) - 0.5) * saturate(at.length() / 900)
  homeward = toward(at, Vec2.zero())
  if land.is_under(:fog, flight.place()) { return homeward.rotate(direction(gust * 1.7)) }

  tower = if whim.is_lured or goal is none { tower_ahead(land, at) } else { none }
  var wished = homeward.rotate(direction(gust * 0.95))
  if (tower else goal) is some(point) { wished = toward(at, point).rotate(direction(gust * 0.45)) }
  skirt(waters, at, heading, wished, F32(flight.range()))
}

fn toward(from: Vec2, to: Vec2) -> Vec2 { (to - from).normalize_or_zero() }

// The nearest tower that shows above the fog, and is more or less on the way home.
fn tower_ahead(land: Land, at: Vec2) -> Vec2? {
  var nearest: Vec2? = none, reach = min(tower_lure, at.length())
  for feature in land.features {
    if feature.kind != :tower { continue }
    tower = feature.at.point()
    distance = (tower - at).length()
    is_on_the_way = at.length() - tower.length() > distance * 0.5
    if 150 < distance < reach and is_on_the_way and not land.is_under(:fog, feature.at) {
      (nearest, reach) = (tower, distance)
    }
  }

  nearest
}

// A bird banks gently in the open, and turns tightly near the loft so as not to circle it. It turns
// on the spot if it sees that banking would carry it over a shore.
pub fn turn(land: Land, place: Place, heading: Vec2, wished: Vec2) -> Vec2 {
  agility: F32 = if place.point().length() < 500 { 0.8 } else { 0.35 }
  banked = heading.mix(wished, agility).normalize() else wished

  // Most strokes are within a few degrees of the wish, and looking for a shore takes time.
  if banked.dot(wished) > 0.999 { return banked }
  is_at_the_shore = land.is_under(:lake, Place.nearest_to(place.point() + banked * stroke))
    and not land.is_under(:lake, place)
  if is_at_the_shore and not land.is_under(:fog, place) { wished } else { banked }
}
