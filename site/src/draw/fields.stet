// The patchwork of fields and hedges. It's only scenery, and the birds take no notice of it.
import shading { Rgb, Vec2, abs, direction, floor, noise, random, rgb, sin, smoothstep, vec2 }
import ../landmarks { half_height, half_width }
import ./paint { Look, dusk }

const farm_size: F32 = 2100

// `to_hedge` is in meters, and `crop` is a random number from 0.0 to 1.0.
data Field { to_hedge: F32, crop: F32 }

// A square farm is cut in two across its longer side, and so is each part, four times over.
fn field_at(at: Vec2) -> Field {
  row = floor(at.y / farm_size)
  on_farm = vec2(at.x / farm_size + row * 0.37, at.y / farm_size)
  var low = on_farm.map(floor)
  var high = low + 1, name = (low.x + 100) * 211 + low.y
  for _ in 0..4 {
    cut = low + (high - low) * (0.3 + chance(name) * 0.4)
    is_wide = high.x - low.x > high.y - low.y
    is_before = if is_wide { on_farm.x < cut.x } else { on_farm.y < cut.y }
    if is_before {
      high = if is_wide { vec2(cut.x, high.y) } else { vec2(high.x, cut.y) }
    } else {
      low = if is_wide { vec2(cut.x, low.y) } else { vec2(low.x, cut.y) }
    }

    name = name * 2 + (if is_before { 0.0 } else { 1.0 })
  }

  (before, after) = (on_farm - low, high - on_farm)
  Field {
    to_hedge: min(min(before.x, before.y), min(after.x, after.y)) * farm_size,
    crop: chance(name),
  }
}

fn chance(name: F32) -> F32 { random(name.to_int_clamped(0, 16_000_000)) }

pub fn color_at(at: Vec2, look: Look) -> Rgb {
  hills = noise(at / 3800)
  bent = at.rotate(direction(0.35)) + vec2(hills, noise(at / 3100 + 40)) * 1100
  field = field_at(bent)

  pasture = rgb(0.009, 0.027, 0.027).mix(rgb(0.014, 0.036, 0.03), shading.fract(field.crop * 7))
  crop = pasture
    .mix(rgb(0.032, 0.036, 0.03), smoothstep(0.72, 1, field.crop))
    .mix(rgb(0.013, 0.019, 0.034), smoothstep(0.22, 0, field.crop))

  // Furrows only show once they're a few pixels apart.
  across = if shading.fract(field.crop * 31) < 0.5 { bent.x } else { bent.y }
  furrows =
    sin(across / 7) * smoothstep(16, 5, look.pixel) * smoothstep(0.4, 0.8, field.crop) * 0.09
  hedge_width = 5 + noise(at / 45) * 13
  hedge = smoothstep(hedge_width + look.pixel, hedge_width - look.pixel, field.to_hedge)
  slope = hills - noise((at + paint.sunward * 300) / 3800)
  ground = (crop * (1 + furrows + slope * 2.5)).mix(rgb(0.004, 0.013, 0.016), hedge * 0.75)
  dusk.mix(ground, daylight(at))
}

// The map fades into the dusk toward its edges.
pub fn daylight(at: Vec2) -> F32 {
  reach = vec2((abs(at.x) / F32(half_width)).powi(2), (abs(at.y) / F32(half_height)).powi(2))
  smoothstep(1.05, 0.4, reach.length())
}
