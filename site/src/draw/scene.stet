// Draws the world, from the ground up.
import browser
import gpu
import graphics { Frame, RenderPass }
import ../camera { Camera }
import ../world { World }
import ./fields
import ./paint { Look }
import ./pigeons

pub fn draw(canvas: HTMLCanvasElement, world: World, camera: Camera, seconds: F32) {
  frame = Frame.new(canvas)
  rectangle = camera.rectangle()
  look = Look {
    seconds,
    pixel: rectangle.size.y / F32(frame.height),
    point: camera.meters_per_pixel(),
    zoom: camera.zoom,
  }

  frame.render_to_screen(paint.dusk, (edit pass) => {
    pass.camera = rectangle
    pass.fill(pixel => fields.color_at(pixel.position_2d(), look))
    pass.draw_quads(
      gpu.Buffer.of(pigeons.in_the_air(world)),
      :premultiplied,
      pigeon => pigeon.quad(look),
      (pixel, pigeon) => pigeon.color_at(pixel.uv, look),
    )
  })
}
