// Draws the world, from the ground up.
import browser
import gpu
import graphics { Frame, RenderPass }
import ../camera { Camera }
import ../ghosts { Ghost }
import ../land { Land }
import ../world { World }
import ./buildings { Building }
import ./fields
import ./lines { Lines }
import ./paint { Look }
import ./pigeons { Pigeon }
import ./weather

pub fn draw(
  canvas: HTMLCanvasElement,
  world: World,
  edit lines: Lines,
  camera: Camera,
  seconds: F32,
) {
  lines.update(world.history)
  frame = Frame.new(canvas)
  rectangle = camera.rectangle()
  look = Look {
    seconds,
    pixel: rectangle.size.y / F32(frame.height),
    point: camera.meters_per_pixel(),
    zoom: camera.zoom,
  }

  frame.render_to_screen(paint.dusk, (edit pass) => {
    pass.camera = rectangle
    draw_ground(edit pass, world.land, look)
    lines.draw(edit pass, world.history, world.now(), look)
    draw_pigeons(edit pass, pigeons.in_the_air(world), look)
    draw_rings(edit pass, world.haunting.ghosts, look)
    draw_buildings(edit pass, buildings.tall(world.land.features, world.haunting.ghosts), look)
    draw_fog(edit pass, world.land, look)
  })
}

fn draw_ground(edit pass: RenderPass, land: Land, look: Look) {
  pass.fill(pixel => fields.color_at(pixel.position_2d(), look))
  draw_buildings(edit pass, buildings.low(land), look)
  pass.draw_quads(
    gpu.Buffer.of(weather.patches(land.features, :lake)),
    :premultiplied,
    lake => lake.quad(),
    (pixel, lake) => lake.lake_at(pixel.position_2d(), look),
  )
  pass.draw_quads(
    gpu.Buffer.of(weather.patches(land.features, :tower)),
    :premultiplied,
    tower => tower.quad(),
    (pixel, tower) => tower.warmth_at(pixel.position_2d(), look),
  )
}

fn draw_buildings(edit pass: RenderPass, standing: List<Building>, look: Look) {
  pass.draw_quads(
    gpu.Buffer.of(standing),
    :premultiplied,
    building => building.quad(),
    (pixel, building) => building.color_at(pixel.position_2d(), look),
  )
}

fn draw_pigeons(edit pass: RenderPass, flying: List<Pigeon>, look: Look) {
  pass.draw_quads(
    gpu.Buffer.of(flying),
    :premultiplied,
    pigeon => pigeon.quad(look),
    (pixel, pigeon) => pigeon.color_at(pixel.uv, look),
  )
}

fn draw_rings(edit pass: RenderPass, ghosts: [Ghost], look: Look) {
  pass.draw_quads(
    gpu.Buffer.of(weather.rings(ghosts)),
    :premultiplied,
    ring => ring.quad(),
    (pixel, ring) => ring.ring_at(pixel.position_2d(), look),
  )
}

fn draw_fog(edit pass: RenderPass, land: Land, look: Look) {
  pass.draw_quads(
    gpu.Buffer.of(weather.patches(land.features, :fog)),
    :premultiplied,
    fog => fog.quad(),
    (pixel, fog) => fog.fog_at(pixel.position_2d(), look),
  )
}
