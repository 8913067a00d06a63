// Draws the world, from the ground up.
import browser
import gpu
import graphics { Frame, RenderPass }
import ../activity { Outlook }
import ../camera { Camera }
import ../ghosts { Ghost }
import ../land { Feature }
import ../landmarks { Countryside }
import ../world { World }
import ./buildings { Building }
import ./fields
import ./flight_lines { FlightLines }
import ./paint { Look }
import ./pigeons { Pigeon }
import ./spotlight { Mark }
import ./weather

// What the viewer has chosen to see. `followed` is a bird's perch.
pub data Viewing {
  camera: Camera,
  seconds: F32,
  shows_birds: Bool,
  outlook: Outlook,
  followed: Size?,
}

fn Viewing.brightness_of_flight_lines(self) -> F32 {
  match @outlook {
    :present => if @followed is none { 0.8 } else { 0.5 }
    :past(_) => 1
    :line(_) => 0.1
  }
}

pub fn draw(canvas: HTMLCanvasElement, world: World, flight_lines: FlightLines, viewing: Viewing) {
  frame = Frame.new(canvas)
  rectangle = viewing.camera.rectangle()
  look = Look {
    seconds: viewing.seconds,
    pixel: rectangle.size.y / F32(frame.height),
    point: viewing.camera.meters_per_pixel(),
    zoom: viewing.camera.zoom,
  }

  past_season = viewing.outlook.past_season()
  features = world.features_in(past_season else world.colony.season())
  ghosts = world.haunting.ghosts.filter(_ => past_season is none)
  frame.render_to_screen(paint.dusk, (edit pass) => {
    pass.camera = rectangle
    draw_ground(edit pass, world.land.countryside, features, look)
    flight_lines.draw(edit pass, world, past_season, viewing.brightness_of_flight_lines(), look)

    // A new lake would be lost under the old flight lines that cross it, so they're sunk beneath
    // the water.
    draw_lakes(edit pass, features, 0.8, look)
    if viewing.shows_birds and not viewing.outlook.is_looking_back() {
      draw_pigeons(edit pass, pigeons.in_the_air(world, viewing.followed), look)
    }

    draw_rings(edit pass, ghosts, look)
    draw_buildings(edit pass, buildings.tall(features, ghosts), look)
    draw_fog(edit pass, features, look)
    perch = viewing.followed else return
    match viewing.outlook {
      :present => draw_marks(edit pass, spotlight.marks(world, perch), look)
      :past(_) => {}
      :line(line) =>
        draw_marks(edit pass, spotlight.lesson_marks(world, perch, line.chosen_row), look)
    }
  })
}

fn draw_ground(edit pass: RenderPass, countryside: Countryside, features: [Feature], look: Look) {
  pass.fill(pixel => fields.color_at(pixel.position_2d(), look))
  draw_buildings(edit pass, buildings.low(countryside), look)
  draw_lakes(edit pass, features, 1, look)
  pass.draw_quads(
    gpu.Buffer.of(weather.patches(features, :tower)),
    :premultiplied,
    tower => tower.quad(),
    (pixel, tower) => tower.warmth_at(pixel.position_2d(), look),
  )
}

fn draw_lakes(edit pass: RenderPass, features: [Feature], opacity: F32, look: Look) {
  lakes = weather.patches(features, :lake)
  pass.draw_quads(
    gpu.Buffer.of(lakes),
    :premultiplied,
    lake => lake.quad(),
    (pixel, lake) => lake.lake_at(lakes, pixel.position_2d(), look) * opacity,
  )
}

fn draw_buildings(edit pass: RenderPass, standing: List<Building>, look: Look) {
  pass.draw_quads(
    gpu.Buffer.of(standing),
    :premultiplied,
    building => building.quad(),
    (pixel, building) => building.color_at(pixel.position_2d(), look),
  )
}

fn draw_pigeons(edit pass: RenderPass, flying: List<Pigeon>, look: Look) {
  pass.draw_quads(
    gpu.Buffer.of(flying),
    :premultiplied,
    pigeon => pigeon.quad(look),
    (pixel, pigeon) => pigeon.color_at(pixel.uv, look),
  )
}

fn draw_rings(edit pass: RenderPass, ghosts: [Ghost], look: Look) {
  pass.draw_quads(
    gpu.Buffer.of(weather.rings(ghosts)),
    :premultiplied,
    ring => ring.quad(),
    (pixel, ring) => ring.ring_at(pixel.position_2d(), look),
  )
}

fn draw_fog(edit pass: RenderPass, features: [Feature], look: Look) {
  pass.draw_quads(
    gpu.Buffer.of(weather.patches(features, :fog)),
    :premultiplied,
    fog => fog.quad(),
    (pixel, fog) => fog.fog_at(pixel.position_2d(), look),
  )
}

fn draw_marks(edit pass: RenderPass, marks: List<Mark>, look: Look) {
  pass.draw_quads(
    gpu.Buffer.of(marks),
    :premultiplied,
    mark => mark.quad(look),
    (pixel, mark) => mark.color_at(pixel.position_2d(), look),
  )
}
