// The part of the map that the canvas shows. Pixels here are CSS pixels.
import shading { Camera2d, Vec2, clamp, vec2 }

// At the widest zoom this many meters are in view, which takes in every release site.
const overview = vec2(17_600, 12_400)

pub const closest_zoom: F32 = 8

pub data Camera { pixels: Vec2 = vec2(800, 600), center: Vec2 = Vec2.zero(), zoom: F32 = 1 }

pub fn Camera.meters_per_pixel(self) -> F32 {
  max(overview.x / max(@pixels.x, 1), overview.y / max(@pixels.y, 1)) / @zoom
}

pub fn Camera.point_under(self, pixel: Vec2) -> Vec2 {
  @center + (pixel - @pixels / 2) * @meters_per_pixel()
}

pub fn Camera.pixel_of(self, point: Vec2) -> Vec2 {
  (point - @center) / @meters_per_pixel() + @pixels / 2
}

pub fn Camera.rectangle(self) -> Camera2d {
  Camera2d { top_left: @point_under(Vec2.zero()), size: @pixels * @meters_per_pixel() }
}

// Slides the map by `shift`, and then enlarges it about `pixel`. The middle of the view can stray
// farther the closer it is, so that zooming out always comes back to the whole map.
pub fn Camera.adjust(edit self, pixel: Vec2, shift: Vec2, scale: F32) {
  held = @point_under(pixel - shift)
  @zoom = clamp(@zoom * scale, 1, closest_zoom)
  wanted = @center + held - @point_under(pixel)
  reach = overview * (0.55 * (1 - 1 / @zoom))
  @center = vec2(clamp(wanted.x, -reach.x, reach.x), clamp(wanted.y, -reach.y, reach.y))
}

test "what's under the pointer stays there as the map is zoomed and dragged" {
  var camera = Camera { pixels: vec2(880, 620) }
  expect camera.point_under(vec2(540, 260)) == vec2(2000, -1000)
  camera.adjust(vec2(540, 260), Vec2.zero(), 4)
  camera.adjust(vec2(500, 300), vec2(-40, 40), 1)
  expect camera.zoom == 4 and (camera.pixel_of(vec2(2000, -1000)) - vec2(500, 300)).length() < 0.1

  camera.adjust(vec2(10, 10), Vec2.zero(), 0)
  expect camera.zoom == 1 and camera.center == Vec2.zero()
}
