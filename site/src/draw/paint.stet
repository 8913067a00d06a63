// What every shader shares: the evening light, and a few shapes. A shape is given as the distance
// to its outline, which is negative inside it.
import shading { Rgb, Rgba, Vec2, abs, rgb, saturate, smoothstep, vec2 }

// `pixel` is the size in meters of one of the screen's own pixels, and `point` that of a CSS pixel.
// `seconds` runs on even while the world is paused.
pub data Look { seconds: F32, pixel: F32, point: F32, zoom: F32 }

pub const dusk = rgb(0.004, 0.007, 0.016)
pub const ghostly = rgb(0.55, 0.85, 1)
pub const lamplight = rgb(1, 0.62, 0.2)

// The last of the sun is low in the west.
pub const sunward = vec2(-0.86, -0.5)

pub fn circle(at: Vec2, center: Vec2, radius: F32) -> F32 { (at - center).length() - radius }

pub fn box(at: Vec2, center: Vec2, half_size: Vec2) -> F32 {
  max(abs(at.x - center.x) - half_size.x, abs(at.y - center.y) - half_size.y)
}

// A bar with round ends, whose radius changes evenly along it.
pub fn taper(at: Vec2, from: Vec2, to: Vec2, from_radius: F32, to_radius: F32) -> F32 {
  along = saturate((at - from).dot(to - from) / (to - from).length_squared())
  (at - from.mix(to, along)).length() - from_radius - (to_radius - from_radius) * along
}

// A triangle that stands on `base`.
pub fn gable(at: Vec2, base: Vec2, half_width: F32, height: F32) -> F32 {
  slope = vec2(abs(at.x - base.x) - half_width, at.y - base.y)
  max(slope.dot(vec2(height, -half_width).normalize_or_zero()), at.y - base.y)
}

// A premultiplied color that's built up from shapes, each over the last. `blur` is the width of a
// pixel in the shapes' units.
pub data Sketch { blur: F32, color: Rgba = shading.transparent }

pub fn Sketch.wash(edit self, color: Rgb, amount: F32) {
  @color = @color.mix(color.opaque(), amount)
}

pub fn Sketch.fill(edit self, shape: F32, color: Rgb) {
  @wash(color, saturate(0.5 - shape / @blur))
}

pub fn Sketch.shadow(edit self, shape: F32) {
  @wash(dusk * 0.4, smoothstep(0.1, -0.12, shape) * 0.6)
}

pub fn Sketch.glow(edit self, light: Rgb) { @color += light.with_alpha(0) }
