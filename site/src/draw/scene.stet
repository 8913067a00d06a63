// Draws the world, from the ground up.
import browser
import gpu
import graphics { Frame, RenderPass }
import ../camera { Camera }
import ../ghosts { Ghost }
import ../land { Feature }
import ../landmarks { Countryside }
import ../world { World }
import ./buildings { Building }
import ./fields
import ./lines { Lines }
import ./paint { Look }
import ./pigeons { Pigeon }
import ./spotlight { Mark }
import ./weather

// What the viewer has chosen to see. `past_season` is none while they're watching the present, and
// `followed` is a bird's perch. That bird's line may be open, and one of its rows chosen.
pub data Viewing {
  camera: Camera,
  seconds: F32,
  shows_birds: Bool,
  past_season: Int?,
  followed: Size?,
  is_line_open: Bool,
  chosen_row: Int?,
}

fn Viewing.brightness_of_lines(self) -> F32 {
  if @is_line_open { return 0.1 }
  if @past_season is not none { return 1 }
  if @followed is none { 0.8 } else { 0.5 }
}

pub fn draw(canvas: HTMLCanvasElement, world: World, lines: Lines, viewing: Viewing) {
  frame = Frame.new(canvas)
  rectangle = viewing.camera.rectangle()
  look = Look {
    seconds: viewing.seconds,
    pixel: rectangle.size.y / F32(frame.height),
    point: viewing.camera.meters_per_pixel(),
    zoom: viewing.camera.zoom,
  }

  is_todays_land = viewing.past_season is none
  is_present = is_todays_land and not viewing.is_line_open
  features = world.features_in(viewing.past_season else world.colony.season())
  ghosts = world.haunting.ghosts.filter(_ => is_todays_land)
  followed = if is_present { viewing.followed } else { none }
  frame.render_to_screen(paint.dusk, (edit pass) => {
    pass.camera = rectangle
    draw_ground(edit pass, world.land.countryside, features, look)
    lines.draw(edit pass, world, viewing.past_season, viewing.brightness_of_lines(), look)

    // A new lake would be lost under the old lines that cross it, so they're sunk beneath the
    // water.
    draw_lakes(edit pass, features, 0.8, look)
    if is_present and viewing.shows_birds {
      draw_pigeons(edit pass, pigeons.in_the_air(world, followed), look)
    }

    draw_rings(edit pass, ghosts, look)
    draw_buildings(edit pass, buildings.tall(features, ghosts), look)
    draw_fog(edit pass, features, look)
    if followed is some(perch) { draw_marks(edit pass, spotlight.marks(world, perch), look) }
    if viewing.is_line_open and viewing.followed is some(perch) {
      draw_marks(edit pass, spotlight.line_marks(world, perch, viewing.chosen_row), look)
    }
  })
}

fn draw_ground(edit pass: RenderPass, countryside: Countryside, features: [Feature], look: Look) {
  pass.fill(pixel => fields.color_at(pixel.position_2d(), look))
  draw_buildings(edit pass, buildings.low(countryside), look)
  draw_lakes(edit pass, features, 1, look)
  pass.draw_quads(
    gpu.Buffer.of(weather.patches(features, :tower)),
    :premultiplied,
    tower => tower.quad(),
    (pixel, tower) => tower.warmth_at(pixel.position_2d(), look),
  )
}

fn draw_lakes(edit pass: RenderPass, features: [Feature], opacity: F32, look: Look) {
  lakes = weather.patches(features, :lake)
  pass.draw_quads(
    gpu.Buffer.of(lakes),
    :premultiplied,
    lake => lake.quad(),
    (pixel, lake) => lake.lake_at(lakes, pixel.position_2d(), look) * opacity,
  )
}

fn draw_buildings(edit pass: RenderPass, standing: List<Building>, look: Look) {
  pass.draw_quads(
    gpu.Buffer.of(standing),
    :premultiplied,
    building => building.quad(),
    (pixel, building) => building.color_at(pixel.position_2d(), look),
  )
}

fn draw_pigeons(edit pass: RenderPass, flying: List<Pigeon>, look: Look) {
  pass.draw_quads(
    gpu.Buffer.of(flying),
    :premultiplied,
    pigeon => pigeon.quad(look),
    (pixel, pigeon) => pigeon.color_at(pixel.uv, look),
  )
}

fn draw_rings(edit pass: RenderPass, ghosts: [Ghost], look: Look) {
  pass.draw_quads(
    gpu.Buffer.of(weather.rings(ghosts)),
    :premultiplied,
    ring => ring.quad(),
    (pixel, ring) => ring.ring_at(pixel.position_2d(), look),
  )
}

fn draw_fog(edit pass: RenderPass, features: [Feature], look: Look) {
  pass.draw_quads(
    gpu.Buffer.of(weather.patches(features, :fog)),
    :premultiplied,
    fog => fog.quad(),
    (pixel, fog) => fog.fog_at(pixel.position_2d(), look),
  )
}

fn draw_marks(edit pass: RenderPass, marks: List<Mark>, look: Look) {
  pass.draw_quads(
    gpu.Buffer.of(marks),
    :premultiplied,
    mark => mark.quad(look),
    (pixel, mark) => mark.color_at(pixel.position_2d(), look),
  )
}
