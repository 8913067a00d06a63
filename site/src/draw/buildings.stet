// Everything that stands up from the ground: trees, farms, towers, the baskets and the loft. Each
// is drawn from the side, as on an old map, with its foot at (0, 0) and its top at y = -1 or so.
import shading {
  Quad, Rgb, Rgba, Vec2, abs, exp, fract, noise, rgb, saturate, sin, smoothstep, vec2,
}
import ../bird { Flock }
import ../ghosts { Ghost }
import ../land { Feature }
import ../landmarks { Countryside, Landmark }
import ./fields
import ./paint { Look, Sketch, box, circle, gable, lamplight, taper }

pub table Shape | height: F32 {
  oak           | 125
  copse         | 135
  barn          | 105
  cottage       | 105
  haystack      | 80
  tower         | 760
  basket        | 260
  loft          | 560
}

pub data Building { shape: Shape, at: Vec2, is_ghost: Bool = false }

pub fn Building.of(landmark: Landmark) -> Building {
  shape: Shape = match landmark.kind {
    :oak => :oak
    :copse => :copse
    :barn => :barn
    :cottage => :cottage
    :haystack => :haystack
    :tower => :tower
  }

  Building { shape, at: landmark.at.point() }
}

// The fixed landmarks. Lakes are drawn over them.
pub fn low(countryside: Countryside) -> List<Building> {
  countryside.landmarks.map(it => Building.of(it))
}

// The things that are drawn above the flight lines.
pub fn tall(features: [Feature], ghosts: [Ghost]) -> List<Building> {
  towers = features
    .filter(feature => feature.kind == :tower)
    .map(tower => Building { shape: :tower, at: tower.at.point() })
  fallen = ghosts
    .filter(ghost => ghost.feature.kind == :tower and ghost.fate is not :straightened(_))
    .map(ghost => Building { shape: :tower, at: ghost.feature.at.point(), is_ghost: true })
  baskets = Flock.all.map(flock => Building { shape: :basket, at: flock.site.point() })
  (fallen + towers + baskets + [Building { shape: :loft, at: Vec2.zero() }]).sorted_by(
    it => it.at.y
  )
}

pub fn Building.quad(self) -> Quad {
  height = @shape.height
  Quad.square(@at + vec2(0, -0.4 * height), height * 1.3)
}

pub fn Building.color_at(self, point: Vec2, look: Look) -> Rgba {
  at = (point - @at) / @shape.height
  luck = fract(@at.x * 0.137 + @at.y * 0.291)
  var sketch = Sketch { blur: look.pixel / @shape.height }
  match @shape {
    :oak => tree(edit sketch, at, luck)
    :copse => {
      pine(edit sketch, at + vec2(0.3, 0.12))
      pine(edit sketch, at + vec2(-0.32, 0.05))
      pine(edit sketch, at + vec2(0, -0.15))
    }
    :barn => house(edit sketch, at, rgb(0.13, 0.035, 0.03), 0)
    :cottage => house(edit sketch, at, rgb(0.13, 0.12, 0.12), 1)
    :haystack => haystack(edit sketch, at)
    :tower if @is_ghost => ghost_tower(edit sketch, at, look.seconds)
    :tower => tower(edit sketch, at, look.seconds + luck * 9)
    :basket => basket(edit sketch, at)
    :loft => loft(edit sketch, at)
  }

  sketch.color * (if @shape.height < 200 { fields.daylight(@at) } else { 1 })
}

// How brightly a round thing is lit, from its western side at -1.0 to its eastern at 1.0.
fn sunlit(color: Rgb, across: F32) -> Rgb {
  (color * rgb(0.35, 0.42, 0.7)).mix(color * rgb(1.35, 1.1, 0.9), smoothstep(0.7, -0.7, across))
}

fn cast_shadow(edit sketch: Sketch, at: Vec2, width: F32) {
  sketch.shadow(taper(vec2(at.x, at.y * 1.8), Vec2.zero(), vec2(0.75, 0.45), width, width * 0.6))
}

fn tree(edit sketch: Sketch, at: Vec2, luck: F32) {
  leaves = noise(at * 5 + luck * 50)
  cast_shadow(edit sketch, at, 0.36)
  sketch.fill(box(at, vec2(0, -0.15), vec2(0.06, 0.18)), rgb(0.02, 0.014, 0.012))
  green = rgb(0.03, 0.085, 0.055).mix(rgb(0.07, 0.09, 0.04), luck) * (0.75 + leaves * 0.5)
  sketch.fill(
    circle(at, vec2(0, -0.62), 0.36 + leaves * 0.16),
    sunlit(green, (at.x + at.y + 0.6) * 2),
  )
}

fn pine(edit sketch: Sketch, at: Vec2) {
  cast_shadow(edit sketch, at, 0.16)
  sketch.fill(gable(at, Vec2.zero(), 0.25, 0.9), sunlit(rgb(0.022, 0.08, 0.07), at.x * 8))
}

fn house(edit sketch: Sketch, at: Vec2, wall: Rgb, lamp: F32) {
  cast_shadow(edit sketch, at, 0.4)
  sketch.fill(box(at, vec2(0, -0.24), vec2(0.46, 0.24)), sunlit(wall, at.x * 2))
  sketch.fill(gable(at, vec2(0, -0.45), 0.62, 0.5), sunlit(rgb(0.07, 0.06, 0.08), at.x * 20))
  sketch.fill(box(at, vec2(0.05, -0.2), vec2(0.11, 0.12)), paint.dusk + lamplight * lamp * 0.8)
  sketch.glow(lamplight * lamp * halo(at, vec2(0.05, -0.2), 0.8) * 0.12)
}

fn haystack(edit sketch: Sketch, at: Vec2) {
  cast_shadow(edit sketch, at, 0.45)
  stack = max(taper(at, vec2(0, -0.1), vec2(0, -0.6), 0.5, 0.26), at.y)
  sketch.fill(stack, sunlit(rgb(0.14, 0.11, 0.045), at.x * 2))
}

fn tower(edit sketch: Sketch, at: Vec2, seconds: F32) {
  stone = rgb(0.55, 0.5, 0.46) * (0.88 + noise(at * vec2(26, 44)) * 0.24)
  lamp = vec2(0, -0.82)
  cast_shadow(edit sketch, at, 0.11)
  sketch.fill(tower_shaft(at), sunlit(stone, at.x * 9))
  sketch.fill(taper(at, vec2(0, 0), vec2(0, -0.07), 0.035, 0.035), paint.dusk)
  sketch.fill(box(at, vec2(0, -0.44), vec2(0.016, 0.04)), paint.dusk)
  sketch.fill(box(at, lamp, vec2(0.07, 0.08)), rgb(1, 0.85, 0.5))
  sketch.fill(box(at, vec2(0, -0.73), vec2(0.14, 0.025)), sunlit(stone * 0.7, at.x * 9))
  sketch.fill(tower_roof(at), sunlit(rgb(0.5, 0.12, 0.08), at.x * 12))
  sketch.glow(lamplight * halo(at, lamp, 0.8) * (0.55 + sin(seconds * 2) * 0.1))
}

fn tower_shaft(at: Vec2) -> F32 {
  max(abs(at.x) - 0.14 - at.y * 0.065, max(at.y - 0.02, -0.74 - at.y))
}

fn tower_roof(at: Vec2) -> F32 { gable(at, vec2(0, -0.89), 0.16, 0.22) }

fn ghost_tower(edit sketch: Sketch, at: Vec2, seconds: F32) {
  shape = min(min(tower_shaft(at), tower_roof(at)), box(at, vec2(0, -0.82), vec2(0.07, 0.09)))
  sketch.wash(paint.dusk, smoothstep(0.05, 0, shape) * 0.55)
  outline = saturate(1.1 - abs(shape) / max(sketch.blur, 0.012))
  sketch.wash(paint.ghostly, outline * (0.7 + sin(at.y * 9 + seconds * 2) * 0.25))
}

fn basket(edit sketch: Sketch, at: Vec2) {
  weave = 0.8 + sin(at.x * 30) * sin(at.y * 30) * 0.2
  cast_shadow(edit sketch, at, 0.35)
  sketch.fill(abs(circle(at, vec2(0, -0.45), 0.32)) - 0.04, rgb(0.4, 0.26, 0.1))
  sketch.fill(
    box(at, vec2(0, -0.2), vec2(0.44, 0.2)) - 0.06,
    sunlit(rgb(0.55, 0.36, 0.15) * weave, at.x),
  )
}

fn loft(edit sketch: Sketch, at: Vec2) {
  sketch.wash(paint.dusk, smoothstep(0.85, 0.35, (at - vec2(0, -0.35)).length()) * 0.75)
  sketch.fill(box(at, vec2(0, -0.22), vec2(0.33, 0.3)), sunlit(rgb(0.8, 0.76, 0.7), at.x * 3))
  sketch.fill(gable(at, vec2(0, -0.5), 0.48, 0.42), sunlit(rgb(0.55, 0.13, 0.08), at.x * 5))
  sketch.fill(circle(at, vec2(0, -0.95), 0.04), lamplight)
  holes = vec2(fract(at.x * 5 + 0.5) - 0.5, fract(at.y * 4 + 0.9) - 0.5) / vec2(5, 4)
  front = box(at, vec2(0, -0.22), vec2(0.3, 0.25))
  sketch.fill(max(holes.length() - 0.055, front), rgb(0.12, 0.04, 0.01))
}

// Light that falls off from a lamp, and is gone at `reach`.
fn halo(at: Vec2, lamp: Vec2, reach: F32) -> F32 {
  distance = (at - lamp).length() / reach
  exp(distance * -6) * saturate(1 - distance)
}
