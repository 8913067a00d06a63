// The part of the map that the canvas shows. Pixels here are CSS pixels.
import shading { Camera2d, Vec2, vec2 }

// At the widest zoom this many meters are in view, which takes in every release site.
const overview = vec2(17_600, 12_400)

pub data Camera { pixels: Vec2 = vec2(800, 600), center: Vec2 = Vec2.zero(), zoom: F32 = 1 }

pub fn Camera.meters_per_pixel(self) -> F32 {
  max(overview.x / max(@pixels.x, 1), overview.y / max(@pixels.y, 1)) / @zoom
}

pub fn Camera.point_under(self, pixel: Vec2) -> Vec2 {
  @center + (pixel - @pixels / 2) * @meters_per_pixel()
}

pub fn Camera.pixel_of(self, point: Vec2) -> Vec2 {
  (point - @center) / @meters_per_pixel() + @pixels / 2
}

pub fn Camera.rectangle(self) -> Camera2d {
  Camera2d { top_left: @point_under(Vec2.zero()), size: @pixels * @meters_per_pixel() }
}
