// Lakes that leave no room to fly between them are one water, and a bird goes round the whole of
// it. The loft is at the origin, so a point's length is how far it is from home.
import shading { Vec2 }
import ./land { FeatureKind, Land }

// A bird keeps a `berth` from the middle of each lake, and turns aside from `warning` away.
const radius = F32(FeatureKind.lake.radius)
const berth: F32 = radius + 160
const warning: F32 = 2600

// A bird reckons that the way along a shore is this much longer than the straight way.
const roundabout: F32 = 1.3

// A way home that leaves less than this to spare, in meters, is a close thing.
const leeway: F32 = 1500

// Which way a bird turns to pass a water.
table Side | sign: F32 {
  left     | -1
  right    | 1
}

// `lakes` are their middles. From either end, there's a straight and dry way to the loft.
pub type Water { lakes: List<Vec2>, left_end: Vec2, right_end: Vec2 }

// Returns the waters that there's a way round.
pub fn waters_of(land: Land) -> List<Water> {
  var groups = List<List<Vec2>>()
  for feature in land.features {
    if feature.kind != :lake { continue }
    lake = feature.at.point()
    var joined: List<Vec2> = [lake]
    for group in replace(edit groups, []) {
      if group.any(it => are_joined(it, lake)) { joined.append(group) } else { groups.push(group) }
    }

    groups.push(joined)
  }

  groups.filter_map(lakes => Water.of(lakes))
}

// Returns none if the lakes cover the loft, or lie on every side of it.
fn Water.of(lakes: List<Vec2>) -> Water? {
  if distance_to(lakes, Vec2.zero()) <= radius { return none }

  // What's on the right from the loft is on the left of a bird that's coming home.
  outward = lakes[0].normalize_or_zero()
  left = try Leg.past(lakes, Vec2.zero(), outward, :right, tries_gaps: false)
  right = try Leg.past(lakes, Vec2.zero(), outward, :left, tries_gaps: false)
  Water { lakes, left_end: left.way * left.length, right_end: right.way * right.length }
}

fn are_joined(a: Vec2, b: Vec2) -> Bool { (a - b).length() < 2 * berth }

fn distance_to(lakes: [Vec2], at: Vec2) -> F32 {
  var least = F32.max_value()
  for lake in lakes { least = min(least, (lake - at).length_squared()) }
  least.sqrt()
}

// The first lake that this way leads too close to. One that's beyond the loft doesn't count, and
// nor does one that's only grazed, so there's a meter's slack for rounding.
fn lake_ahead(lakes: [Vec2], at: Vec2, way: Vec2) -> Vec2? {
  var first: Vec2? = none, least = F32.max_value()
  for lake in lakes {
    offset = lake - at
    if offset.cross(way).abs() < berth - 1 and 1 < offset.dot(way) < least and lake.dot(at) >= 0 {
      (first, least) = (lake, offset.dot(way))
    }
  }

  first
}

// A straight flight that turns to one side of a water, and ends where it grazes the shore.
data Leg { side: Side, way: Vec2, length: F32 }

// Swings a wish aside, from lake to lake, until it's clear of them. Returns none if it never is.
// If it `tries_gaps`, it stops at one, though the same water lies ahead on the far side.
fn Leg.past(lakes: [Vec2], at: Vec2, wished: Vec2, side: Side, tries_gaps: Bool = true) -> Leg? {
  var leg = Leg { side, way: wished, length: 0 }, grazed: Vec2? = none
  for _ in 0..=lakes.size {
    lake = lake_ahead(lakes, at, leg.way) else return leg
    is_farther = (lake - at).dot(leg.way) > leg.length
    if tries_gaps and is_farther and grazed is some(last) and not are_joined(last, lake) {
      return leg
    }

    grazed = lake
    distance = (lake - at).length()
    sine = min(berth / distance, 1)
    cosine = (1 - sine * sine).sqrt()
    leg.way = ((lake - at) / distance).rotate(Vec2 { x: cosine, y: sine * side.sign })
    leg.length = distance * cosine
  }

  none
}

// Roughly how far it is to the loft, for a bird that starts with this leg.
fn Water.way_home(self, at: Vec2, leg: Leg) -> F32 {
  corner = at + leg.way * leg.length
  homeward = (corner * -1).normalize_or_zero()
  if lake_ahead(@lakes, corner, homeward) is none { return leg.length + corner.length() }

  end = if leg.side == :left { @left_end } else { @right_end }
  var along_shore = (end - corner).length() * roundabout

  // An arm of the water may reach far out between here and there.
  for lake in @lakes {
    if corner.cross(lake) * leg.side.sign < 0 and lake.cross(end) * leg.side.sign < 0 {
      along_shore = max(along_shore, (lake - corner).length() + (end - lake).length())
    }
  }

  leg.length + along_shore + end.length()
}

// The bird keeps to the end that it's already heading for, since dithering would land it in the
// middle. If that's a close thing, it turns at once for the shorter way, or else crosses.
fn Water.skirt(self, at: Vec2, heading: Vec2, wished: Vec2, range: F32) -> Vec2 {
  if lake_ahead(@lakes, at, wished) is none { return wished }
  left = Leg.past(@lakes, at, wished, :left) else return wished
  right = Leg.past(@lakes, at, wished, :right) else return wished
  (faced, other) = if left.way.dot(heading) > right.way.dot(heading) {
    (left, right)
  } else {
    (right, left)
  }

  by_faced = @way_home(at, faced)
  if by_faced + leeway <= range {
    return if distance_to(@lakes, at) <= warning { faced.way } else { wished }
  }

  by_other = @way_home(at, other)
  if min(by_faced, by_other) > range { return wished }
  if by_faced <= by_other { faced.way } else { other.way }
}

// Turns a wish that would cross water to graze its shore, for a bird that can fly `range` meters
// more. One that's already over a water carries on. Turning from one water may lead toward another,
// so the nearest has the last word.
pub fn skirt(waters: [Water], at: Vec2, heading: Vec2, wished: Vec2, range: F32) -> Vec2 {
  var minded = List<(F32, Size)>()
  for k, water in waters {
    distance = distance_to(water.lakes, at)

    // The way round a lake that stands alone is too short to need an early start.
    if distance >= radius and (distance <= warning or water.lakes.size > 1) {
      minded.push((distance, k))
    }
  }

  minded.sort_with((a, b) => a.0 > b.0)
  var way = wished
  for (_, k) in minded { way = waters[k].skirt(at, heading, way, range) }
  way
}
