// The round things that lie on the land or over it: lakes, fog, the warm air round a tower, and the
// ring that marks where one of them used to be.
import shading {
  Quad, Rgb, Rgba, Vec2, abs, black, fract, mix, noise, rgb, saturate, sin, smoothstep, transparent,
  vec2,
}
import ../ghosts { Ghost }
import ../land { Feature, FeatureKind }
import ./paint { Look, Sketch, lamplight }

// A patch is drawn out to this many times its radius.
const quad_reach: F32 = 1.4

// `seed` gives each its own outline, which it keeps when it's moved.
pub data Patch { at: Vec2, radius: F32, seed: F32, strength: F32 = 1 }

pub fn patches(features: [Feature], kind: FeatureKind) -> List<Patch> {
  features.filter(feature => feature.kind == kind).map(feature => Patch {
    at: feature.at.point(),
    radius: F32(kind.radius),
    seed: F32(feature.id % 100) * 7.3,
  })
}

pub fn rings(ghosts: [Ghost]) -> List<Patch> {
  ghosts.map(ghost => Patch {
    at: ghost.feature.at.point(),
    radius: F32(ghost.feature.kind.radius) * 0.92,
    seed: 0,
    strength: if ghost.fate is :straightened(_) { 0.2 } else { 1 },
  })
}

pub fn Patch.quad(self) -> Quad { Quad.square(@at, @radius * quad_reach) }

// Lakes that overlap share one shore, so each point is drawn by just the nearest, for them all.
pub fn Patch.lake_at(self, lakes: [Patch], point: Vec2, look: Look) -> Rgba {
  var nearest = self, to_nearest = quad_reach, to_next = quad_reach
  for lake in lakes {
    distance = (point - lake.at).length() / @radius
    to_next = min(to_next, max(distance, to_nearest))
    if distance < to_nearest { (nearest, to_nearest) = (lake, distance) }
  }

  if nearest != self or to_nearest >= quad_reach { return transparent }

  // The birds treat a lake as a circle, so its shore only wanders a little from one. Beside another
  // lake it fills that circle, so that two are joined if their circles touch.
  fullness = smoothstep(quad_reach, 1, to_next)
  var shore = quad_reach, water = black, shares: F32 = 0
  for lake in lakes {
    at = (point - lake.at) / @radius
    share = quad_reach - at.length()
    if share <= 0 { continue }
    wander = noise(at * 1.7 + lake.seed) * 0.2 + noise(at * 5 + lake.seed) * 0.05
    shore = min(shore, at.length() - mix(0.84 + wander, 1.05, fullness))
    water += lake.water_at(at, look) * share
    shares += share
  }

  lapping = smoothstep(-0.2, 0, shore) * (0.7 + sin(shore * 70 - look.seconds * 1.2) * 0.3)
  var sketch = Sketch { blur: look.pixel / @radius }
  sketch.wash(rgb(0.005, 0.02, 0.018), smoothstep(0.16, 0.02, shore) * 0.8)
  sketch.fill(shore - 0.022, rgb(0.11, 0.11, 0.085))
  sketch.fill(shore, water / max(shares, 0.001) + rgb(0.015, 0.07, 0.07) * lapping)
  sketch.color
}

// `at` is measured from the lake's middle, in units of its radius.
fn Patch.water_at(self, at: Vec2, look: Look) -> Rgb {
  drift = look.seconds * 0.25
  ripples = noise(at * vec2(4, 34) + vec2(drift, @seed)) * noise(at * vec2(9, 21) - vec2(drift, 0))
  sunset = smoothstep(-0.7, 1.1, at.dot(paint.sunward))
  rgb(0.008, 0.045, 0.11).mix(rgb(0.035, 0.13, 0.22), sunset)
    + rgb(0.5, 0.33, 0.3) * (smoothstep(0.35, 0.8, ripples) * (0.04 + sunset * sunset * 0.4))
}

pub fn Patch.fog_at(self, point: Vec2, look: Look) -> Rgba {
  at = (point - @at) / @radius
  wind = vec2(look.seconds * 0.07, @seed)
  swirl = noise(at * 1.6 - wind)
  billows = noise(at * vec2(2, 3.2) + wind + swirl * 1.4) * 0.6
    + noise(at * vec2(5, 8) - wind * 2 + swirl * 2) * 0.28
    + noise(at * 15 + wind * 3) * 0.12
  thickness =
    smoothstep(1.3, 0.55, at.length() + (0.5 - billows) * 0.5) * smoothstep(1.4, 1.2, at.length())
  color = rgb(0.14, 0.17, 0.26).mix(rgb(0.46, 0.45, 0.54), saturate(billows * 1.6 - 0.35))
  color.opaque() * (thickness * thickness * (0.35 + billows * 0.55))
}

// Faint rings spread from the foot of a tower to the edge of its warm air.
pub fn Patch.warmth_at(self, point: Vec2, look: Look) -> Rgba {
  distance = (point - @at).length() / @radius
  ring = smoothstep(0.06, 0, abs(fract(distance * 2 - look.seconds * 0.25) - 0.5))
  (lamplight * (smoothstep(1.05, 0.3, distance) * (0.035 + ring * 0.04))).with_alpha(0)
}

pub fn Patch.ring_at(self, point: Vec2, look: Look) -> Rgba {
  at = point - @at
  outside = at.length() - @radius
  dashes = smoothstep(-0.3, 0.1, sin(at.y.atan2(at.x) * 28 + look.seconds))
  outline = saturate((look.point * 0.7 - abs(outside)) / look.pixel + 0.5) * dashes
  haze = smoothstep(-@radius, 0, outside) * smoothstep(look.pixel, 0, outside) * 0.03
  paint.ghostly.opaque() * ((outline * 0.65 + haze) * @strength)
}
