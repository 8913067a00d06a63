// The birds in the air, seen from above.
import shading { Quad, Rgb, Rgba, Vec2, abs, cos, rgb, saturate, sin, vec2 }
import ../world { World }
import ./paint { Look, Sketch, taper }

const old_hand = rgb(0.92, 0.94, 1)
pub const newcomer = rgb(0.25, 1, 0.6)

// `wing` is -1.0 or 1.0 for the left or right bird of a pair, and 0.0 for one that's alone. `beat`
// is the angle that its wings have reached in their cycle.
pub data Pigeon { perch: u32, at: Vec2, heading: Vec2, wing: F32, beat: F32, color: Rgb, size: F32 }

// If a bird is being followed, it and its partner are drawn larger and last, and the rest dimmer.
pub fn in_the_air(world: World, followed: Size?) -> List<Pigeon> {
  var crowd = List<Pigeon>(), chosen = List<Pigeon>()
  colony = world.colony
  for outing in colony.outings {
    partner = colony.partner(outing.lead)
    is_chosen = followed is some(perch) and (perch == outing.lead or perch == partner)
    edit pigeons = if is_chosen { chosen } else { crowd }
    wing: F32 = if partner is none { 0 } else { 1 }
    pigeons.push(Pigeon.of(world, outing.lead, outing.heading, -wing))
    if partner is some(other) { pigeons.push(Pigeon.of(world, other, outing.heading, wing)) }
  }

  if followed is none { return crowd }
  for edit pigeon in crowd { pigeon.color *= 0.45 }
  for edit pigeon in chosen { pigeon.size *= 2.4 }
  crowd + chosen
}

fn Pigeon.of(world: World, perch: Size, heading: Vec2, wing: F32) -> Pigeon {
  bird = world.colony.birds[perch]
  at = world.position_of(bird)
  strokes = F32(bird.memory.flight.track.size) + world.between_ticks
  Pigeon {
    perch: u32(perch),
    at,
    heading,
    wing,
    beat: strokes * 1.5 + F32(bird.ring % 97),
    color: if bird.knows_the_way() { old_hand } else { newcomer },
    // A bird looks smaller as it climbs from its basket, and as it comes down to the loft.
    size: saturate(0.2 + strokes / 8) * saturate(at.length() / 700),
  }
}

// Returns the perch of the bird that's drawn nearest to a point, unless none is within reach.
pub fn bird_near(flying: [Pigeon], zoom: F32, point: Vec2, reach: F32) -> Size? {
  var nearest: Size? = none, least = reach
  for pigeon in flying {
    distance = (pigeon.center(zoom) - point).length()
    if distance < least { (nearest, least) = (pigeon.perch, distance) }
  }

  nearest
}

pub fn Pigeon.quad(self, look: Look) -> Quad {
  across = @heading * @half_span(look.zoom)
  Quad { center: @center(look.zoom), across, down: across.perpendicular() }
}

fn Pigeon.center(self, zoom: F32) -> Vec2 {
  @at + @heading.perpendicular() * (@half_span(zoom) * @wing * 0.85)
}

// Birds grow more slowly than the map as the viewer zooms in, so that crowds open up into pairs.
fn Pigeon.half_span(self, zoom: F32) -> F32 { 58 * @size / zoom.pow(0.3) }

pub fn Pigeon.color_at(self, uv: Vec2, look: Look) -> Rgba {
  at = vec2(uv.x * 2 - 1, abs(uv.y * 2 - 1))
  spread = 0.75 + sin(@beat) * 0.2
  wrist = vec2(0.2 + cos(@beat) * 0.08, spread * 0.45)
  wing = min(
    taper(at, vec2(0.05, 0), wrist, 0.19, 0.15),
    taper(at, wrist, vec2(-0.2 + cos(@beat) * 0.16, spread), 0.15, 0.02),
  )
  body = taper(at, vec2(0.05, 0), vec2(0.5, 0), 0.15, 0.07)
  tail = taper(at, vec2(-0.1, 0), vec2(-0.55, 0.04), 0.09, 0.1)
  shape = min(wing, min(body, tail))

  // A dark edge keeps a bird clear against the bright flight lines.
  var sketch = Sketch { blur: look.pixel / max(@half_span(look.zoom), 1) }
  sketch.wash(paint.dusk, saturate(0.6 - shape * 3) * 0.8)
  sketch.fill(shape, @color * (1 - at.y * 0.3))
  sketch.color
}
