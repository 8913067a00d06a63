import shading { Vec2, vec2 }
import test_tabs { BrowserTab, TestColor, css, open_blank_tab, open_tab, wait }
import ./bird { Flock }
import ./camera { Camera }

with test_tabs

// Drawing is slow on a test's GPU, so it's only turned on to take a look.
fn open_world() -> BrowserTab {
  tab = open_blank_tab()
  tab.add_gpu()
  tab.resize(1000, 640)
  tab.set_frame_rate(10)
  tab.visit("/")
  tab.set_gpu_drawing(false)
  wait(300ms)
  tab
}

fn look(tab: BrowserTab) {
  tab.set_gpu_drawing(true)
  wait(200ms)
  tab.set_gpu_drawing(false)
}

fn pixel_of(tab: BrowserTab, point: Vec2) -> Vec2 {
  box = tab.bounding_box(css("canvas"))
  Camera { pixels: vec2(F32(box.width), F32(box.height)) }.pixel_of(point)
}

// The colors of a square of pixels round a point on the map.
fn colors_near(tab: BrowserTab, point: Vec2, reach: Int) -> List<TestColor> {
  center = pixel_of(tab, point)
  var colors = List<TestColor>()
  for y in -reach..=reach {
    for x in -reach..=reach {
      colors.push(tab.color_at(css("canvas"), F64(center.x) + F64(x), F64(center.y) + F64(y)))
    }
  }

  colors
}

fn is_field(color: TestColor) -> Bool { color.r < color.g and 25 < color.g < 70 }

fn is_newcomer(color: TestColor) -> Bool { color.g > 170 and color.g > color.r + 40 }

test "founders fly out over the fields" {
  set_time_limit(2m)
  tab = open_world()
  wait(1s)
  look(tab)
  expect colors_near(tab, Flock.ashby.site.point() * 0.88, 4).any(is_newcomer)
  expect colors_near(tab, vec2(-5500, -3000), 1).all(is_field)
}

test "the page says so if there's no GPU" {
  expect open_tab("/").is_visible("This page needs WebGPU.")
}
