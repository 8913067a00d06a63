// Helpers for the page's tests: steps to take on it, and the colors to look for in its map.
import shading { Vec2, vec2 }
import test_tabs { BrowserTab, TestColor, css, open_blank_tab, wait }
import ./camera { Camera }

// Drawing is slow on a test's GPU, so it's only turned on to take a look.
pub fn open_world(is_phone: Bool = false) -> BrowserTab {
  tab = open_blank_tab()
  tab.add_gpu()
  if is_phone {
    tab.add_touch_screen()
    tab.resize(390, 800)
  } else {
    tab.resize(1000, 640)
  }

  tab.set_frame_rate(10)
  tab.visit("/")
  tab.set_gpu_drawing(false)
  wait(300ms)
  tab
}

pub fn season_in(tab: BrowserTab) -> Int {
  tab.texts(css(".season"))[0].strip_prefix("Season ")?.to_int() else panic("there's no season")
}

pub fn run_until(tab: BrowserTab, season: Int) {
  while season_in(tab) < season { wait(500ms) }
}

// Follows a bird that has a route.
pub fn pick_an_old_hand(tab: BrowserTab) {
  while not tab.is_visible("Trace its line") {
    if tab.is_visible("Stop following") { tab.click("Stop following") }
    wait(100ms)
    tab.click("pick one for me")
    wait(100ms)
  }
}

pub fn look(tab: BrowserTab) {
  tab.set_gpu_drawing(true)
  wait(200ms)
  tab.set_gpu_drawing(false)
}

pub fn pixel_of(tab: BrowserTab, point: Vec2) -> Vec2 {
  box = tab.bounding_box(css("canvas"))
  Camera { pixels: vec2(F32(box.width), F32(box.height)) }.pixel_of(point)
}

// The colors of a square of pixels round a point on the map.
pub fn colors_near(tab: BrowserTab, point: Vec2, reach: Int) -> List<TestColor> {
  center = pixel_of(tab, point)
  var colors = List<TestColor>()
  for y in -reach..=reach {
    for x in -reach..=reach {
      colors.push(tab.color_at(css("canvas"), F64(center.x) + F64(x), F64(center.y) + F64(y)))
    }
  }

  colors
}

// Reading a pixel is slow, so this stops at the first that matches.
pub fn is_near(tab: BrowserTab, point: Vec2, reach: Int, matches: fn(TestColor) -> Bool) -> Bool {
  center = pixel_of(tab, point)
  var offsets = List<(Int, Int)>()
  for y in -reach..=reach {
    for x in -reach..=reach { offsets.push((x, y)) }
  }

  offsets.sorted_by(((x, y)) => x * x + y * y).any(((x, y)) => {
    matches(tab.color_at(css("canvas"), F64(center.x) + F64(x), F64(center.y) + F64(y)))
  })
}

// The colors of each pixel on the way south from a point.
pub fn colors_south_of(tab: BrowserTab, point: Vec2, meters: F32) -> List<TestColor> {
  (top, bottom) = (pixel_of(tab, point), pixel_of(tab, point + vec2(0, meters)))
  List.filled_by((bottom.y - top.y).to_int_clamped(0, 1000), k => {
    tab.color_at(css("canvas"), F64(top.x), F64(top.y) + F64(k))
  })
}

pub fn point_at(tab: BrowserTab, point: Vec2) {
  pixel = pixel_of(tab, point)
  tab.point_at(css("canvas"), F64(pixel.x), F64(pixel.y))
}

pub fn drag(tab: BrowserTab, from: Vec2, to: Vec2) {
  point_at(tab, from)
  tab.pointer_down()
  point_at(tab, to)
  tab.pointer_up()
  wait(200ms)
}

pub fn is_field(color: TestColor) -> Bool { color.r < color.g and 25 < color.g < 70 }

pub fn is_newcomer(color: TestColor) -> Bool { color.g > 170 and color.g > color.r + 40 }

pub fn is_water(color: TestColor) -> Bool { color.b > 85 and color.b > color.g > color.r + 5 }

pub fn is_fog(color: TestColor) -> Bool { color.r > 80 and color.r < color.b < color.r + 40 }

pub fn is_lamp(color: TestColor) -> Bool { color.r > 240 and color.g > 200 and color.b < 210 }

pub fn is_red_roof(color: TestColor) -> Bool { color.r > 120 and color.r > color.g + 40 }

pub fn is_gold(color: TestColor) -> Bool { color.r > 110 and color.r > color.g > color.b + 25 }

pub fn is_ghostly(color: TestColor) -> Bool { color.b > 140 and color.b > color.g > color.r + 12 }

pub fn is_white(color: TestColor) -> Bool { color.r > 205 and color.g > 205 and color.b > 205 }

pub fn is_violet(color: TestColor) -> Bool { color.b > 130 and color.b > color.g + 40 }
