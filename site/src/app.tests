import shading { Vec2, vec2 }
import test_tabs { BrowserTab, TestColor, becomes_true, css, open_blank_tab, open_tab, wait }
import ./bird { Flock }
import ./camera { Camera }
import ./landmarks { Countryside }
import ./place { Place }

with test_tabs

// Drawing is slow on a test's GPU, so it's only turned on to take a look.
fn open_world() -> BrowserTab {
  tab = open_blank_tab()
  tab.add_gpu()
  tab.resize(1000, 640)
  tab.set_frame_rate(10)
  tab.visit("/")
  tab.set_gpu_drawing(false)
  wait(300ms)
  tab
}

fn look(tab: BrowserTab) {
  tab.set_gpu_drawing(true)
  wait(200ms)
  tab.set_gpu_drawing(false)
}

fn pixel_of(tab: BrowserTab, point: Vec2) -> Vec2 {
  box = tab.bounding_box(css("canvas"))
  Camera { pixels: vec2(F32(box.width), F32(box.height)) }.pixel_of(point)
}

// The colors of a square of pixels round a point on the map.
fn colors_near(tab: BrowserTab, point: Vec2, reach: Int) -> List<TestColor> {
  center = pixel_of(tab, point)
  var colors = List<TestColor>()
  for y in -reach..=reach {
    for x in -reach..=reach {
      colors.push(tab.color_at(css("canvas"), F64(center.x) + F64(x), F64(center.y) + F64(y)))
    }
  }

  colors
}

// Reading a pixel is slow, so this stops at the first that matches.
fn is_near(tab: BrowserTab, point: Vec2, reach: Int, matches: fn(TestColor) -> Bool) -> Bool {
  center = pixel_of(tab, point)
  var offsets = List<(Int, Int)>()
  for y in -reach..=reach {
    for x in -reach..=reach { offsets.push((x, y)) }
  }

  offsets.sorted_by(((x, y)) => x * x + y * y).any(((x, y)) => {
    matches(tab.color_at(css("canvas"), F64(center.x) + F64(x), F64(center.y) + F64(y)))
  })
}

fn is_field(color: TestColor) -> Bool { color.r < color.g and 25 < color.g < 70 }

fn is_newcomer(color: TestColor) -> Bool { color.g > 170 and color.g > color.r + 40 }

test "founders fly out over the fields" {
  set_time_limit(5m)
  tab = open_world()
  look(tab)
  expect is_near(tab, Flock.ashby.site.point() * 0.88, 4, is_newcomer)
  expect colors_near(tab, vec2(-5500, -3000), 1).all(is_field)
}

fn is_water(color: TestColor) -> Bool { color.b > 85 and color.b > color.g > color.r + 5 }

fn is_fog(color: TestColor) -> Bool { color.r > 80 and color.r < color.b < color.r + 40 }

fn is_lamp(color: TestColor) -> Bool { color.r > 240 and color.g > 200 and color.b < 210 }

fn is_red_roof(color: TestColor) -> Bool { color.r > 120 and color.r > color.g + 40 }

test "towers, lakes, fog and the loft are drawn where they stand" {
  set_time_limit(5m)
  tab = open_world()
  look(tab)
  expect is_near(tab, vec2(-4500, 700 - 620), 1, is_lamp)
  expect colors_near(tab, vec2(2700, -2700), 1).all(is_water)
  expect colors_near(tab, vec2(-1200, -3400), 1).all(is_fog)
  expect colors_near(tab, vec2(0, -360), 1).all(is_red_roof)
}

test "a cottage that birds can learn has a light in its window" {
  set_time_limit(5m)
  tab = open_world()
  look(tab)
  cottage = Countryside(1).landmarks
      .filter(it => it.kind == :cottage)
      .min_by(it => it.at.squared_distance(Place { x: -5500, y: -3000 }))
    else panic("no cottage")
  expect colors_near(tab, cottage.at.point(), 2).any(color => color.r > 90 and color.r > color.b)
}

fn is_gold(color: TestColor) -> Bool { color.r > 110 and color.r > color.g > color.b + 25 }

test "the birds leave gold lines behind them" {
  set_time_limit(5m)
  tab = open_world()
  on_the_way = vec2(-1200, 200)
  look(tab)
  expect not is_near(tab, on_the_way, 4, is_gold)
  wait(1s)
  look(tab)
  expect is_near(tab, on_the_way, 4, is_gold)
}

test "the page says so if there's no GPU" {
  expect open_tab("/").is_visible("This page needs WebGPU.")
}

fn point_at(tab: BrowserTab, point: Vec2) {
  pixel = pixel_of(tab, point)
  tab.point_at(css("canvas"), F64(pixel.x), F64(pixel.y))
}

fn drag(tab: BrowserTab, from: Vec2, to: Vec2) {
  point_at(tab, from)
  tab.pointer_down()
  point_at(tab, to)
  tab.pointer_up()
  wait(200ms)
}

test "a lake can be dragged, removed and put down again" {
  set_time_limit(5m)
  tab = open_world()
  (first, second, third) = (vec2(2700, -2700), vec2(-6000, -3300), vec2(6500, 3000))
  drag(tab, first + vec2(0, -600), second + vec2(0, -600))
  look(tab)
  expect colors_near(tab, second + vec2(0, 700), 0).all(is_water)
  expect not is_near(tab, first, 0, is_water)

  tab.click("Remove lake 2")
  tab.click("Add a lake")
  drag(tab, third, third)
  look(tab)
  expect not is_near(tab, second, 0, is_water)
  expect colors_near(tab, third, 0).all(is_water)
  expect tab.texts(css(".pin .name")) == ["Tower", "Tower", "Fog", "Lake", "Lake"]
}

test "the keyboard can add a tower and move it" {
  set_time_limit(5m)
  tab = open_world()
  tab.click("Add a tower")
  tab.press_in(css("canvas"), "enter")
  wait(200ms)
  for _ in 0..3 {
    tab.press_in("Move tower 6", "right")
    wait(100ms)
  }

  look(tab)
  expect is_near(tab, vec2(750, -1500 - 620), 1, is_lamp)
}

fn is_ghostly(color: TestColor) -> Bool { color.b > 140 and color.b > color.g > color.r + 12 }

test "what's taken away leaves a ghost, and a count of the birds that still bend" {
  set_time_limit(5m)
  tab = open_world()
  wait(2s)
  expect tab.count(css(".detours article")) == 0
  tab.click("Remove lake 5")
  look(tab)
  expect tab.texts(css(".detours h3")) == ["Dunmere’s lake"]
  expect tab.texts(css(".detours .fate")) == ["In living memory"]
  [epitaph] = tab.texts(css(".epitaph")) else panic("there should be one ghost")
  expect 300 < (epitaph.strip_suffix(" still bend")?.to_int() else 0) < 450
  expect is_near(tab, vec2(4300 + 920, 500), 3, is_ghostly)
  expect not is_near(tab, vec2(4300, 500), 0, is_water)

  tab.click("Remove tower 3")
  look(tab)
  lantern = colors_near(tab, vec2(1200, 3500 - 620), 3)
  expect lantern.any(is_ghostly) and not lantern.any(is_lamp)
}

fn is_white(color: TestColor) -> Bool { color.r > 205 and color.g > 205 and color.b > 205 }

fn is_violet(color: TestColor) -> Bool { color.b > 130 and color.b > color.g + 40 }

test "pausing stops the birds, and they can be hidden" {
  set_time_limit(5m)
  tab = open_world()
  stream = Flock.birchover.site.point() * 0.88
  wait(1s)
  tab.click("Pause")
  look(tab)
  paused = colors_near(tab, stream, 4)
  look(tab)
  expect paused.any(is_white) and colors_near(tab, stream, 4) == paused

  tab.click("Hide the birds")
  look(tab)
  expect not is_near(tab, stream, 4, is_white)
}

test "looking back shows an old season's lines and the land as it was" {
  set_time_limit(5m)
  tab = open_world()
  (stream, lake) = (Flock.birchover.site.point() * 0.88, vec2(2700, -2700))
  tab.click("8×")
  wait(3s)
  tab.click("Remove lake 2")
  wait(100ms)
  expect tab.texts(css(".season")) == ["Season 4"]

  tab.type("Look back", "1")
  look(tab)
  expect tab.texts(css(".season")) == ["Season 1"] and tab.count(css(".pin")) == 0
  expect colors_near(tab, lake, 0).all(is_water) and colors_near(tab, stream, 3).any(is_violet)

  tab.click("1×")
  look(tab)
  expect tab.texts(css(".season")) == ["Season 4"] and not is_near(tab, lake, 0, is_water)
}

test "the sliders change the birds' character" {
  set_time_limit(5m)
  tab = open_world()
  expect tab.texts(css(".tally")) == ["0 pairs have split in mid-air so far."]
  tab.type("Daring", "30")
  tab.type("Tolerance", "100")
  expect tab.texts(css("output")) == ["30% of flights try a short cut", "partners split at 100 m"]

  // At the usual tolerance, only a handful have split by now.
  wait(4s)
  expect (tab.texts(css(".tally"))[0].cut(' ').0.replace(",", "").to_int() else 0) > 60
}

test "the map zooms in, can be dragged, and zooms out again" {
  set_time_limit(5m)
  tab = open_world()
  lake = vec2(2700, -2700)
  tab.click("Pause")
  tab.click("Zoom in")
  drag(tab, vec2(0, -3000), vec2(-1000, 0))
  look(tab)
  expect is_near(tab, lake * 2 + vec2(-1000, 3000) + vec2(0, -1500), 0, is_water)
  expect is_near(tab, vec2(-1000, 3000 - 720), 0, is_red_roof)

  // Each notch of the wheel zooms out by a quarter.
  for _ in 0..3 { tab.scroll_by(css("canvas"), 0.0, 100.0) }
  look(tab)
  expect is_near(tab, vec2(0, -360), 0, is_red_roof)
}

test "a bird that's pressed shows its route, and a tower on it that has gone" {
  set_time_limit(5m)
  tab = open_world()
  tower = vec2(1200, 3500)
  wait(1500ms)
  tab.click("Pause")
  tab.click("Remove tower 3")
  drag(tab, vec2(3800, 4500), vec2(3800, 4500))
  tab.click("Hide the birds")
  look(tab)
  expect tab.texts(css(".bird h3"))[0].ends_with(" of Elmstead")
  expect tab.texts(css(".stops del")) == ["Tower"] and tab.count(css(".stops li")) > 8
  expect is_near(tab, tower + vec2(0, 120), 1, is_white)

  tab.click("Stop following")
  look(tab)
  expect tab.count(css(".stops")) == 0 and not is_near(tab, tower + vec2(0, 120), 1, is_white)

  tab.click("pick one for me")
  wait(100ms)
  expect tab.count(css(".bird h3")) == 1
}

test "a storm topples a tower, and its bend becomes a tradition" {
  set_time_limit(10m)
  tab = open_world()
  tab.click("8×")
  expect becomes_true(
    8s,
    () => tab.is_visible("A storm has toppled the tower on the way from Ashby."),
  )
  expect tab.texts(css(".detours .fate")) == ["In living memory"]

  tab.click("Let the land change by itself")
  news = "The last bird that knew Ashby’s tower has retired. The bend goes on."
  expect becomes_true(10s, () => tab.is_visible(news))
  expect tab.texts(css(".detours .fate")) == ["Tradition"]
}

test "the keys pause, choose a tool and open the help" {
  tab = open_tab("/")
  tab.press("p")
  tab.press("l")
  expect tab.attribute("Pause", "aria-pressed") == "true"
  expect tab.attribute("Add a lake", "aria-pressed") == "true"
  expect not tab.is_visible("Things to try")
  tab.press("?")
  expect tab.is_visible("Things to try")
  tab.click("Close")
  expect not tab.is_visible("Things to try")
}

test "a new countryside starts from the first season, with everything back in place" {
  set_time_limit(5m)
  tab = open_world()
  wait(2s)
  tab.click("Remove lake 5")
  tab.click("pick one for me")
  wait(100ms)
  expect tab.count(css("article")) == 2 and tab.texts(css(".season")) != ["Season 1"]

  tab.click("New countryside")
  look(tab)
  expect tab.count(css("article")) == 0 and tab.texts(css(".season")) == ["Season 1"]
  expect is_near(tab, vec2(4300, 500), 0, is_water)
    and not is_near(tab, vec2(-1200, 200), 2, is_gold)
}

test "the world and its lines come back after the GPU is lost" {
  set_time_limit(5m)
  tab = open_world()
  wait(1s)
  tab.click("Remove lake 2")
  tab.click("Pause")
  wait(100ms)
  tab.lose_gpu(missing_for: 1s)
  wait(5s)
  look(tab)
  expect is_near(tab, vec2(-1200, 200), 4, is_gold) and tab.count(css(".pin")) == 4
}

test "on a phone, everything fits and a finger can drag a lake" {
  set_time_limit(5m)
  tab = open_world()
  tab.resize(390, 800)
  wait(100ms)
  for control in ["Add a tower", "Hide the birds"] {
    box = tab.bounding_box(control)
    expect box.x >= 0.0 and box.x + box.width <= 390.0
  }

  (from, to) = (pixel_of(tab, vec2(2700, -3200)), pixel_of(tab, vec2(6500, 2500)))
  tab.finger_down(css("canvas"), F64(from.x), F64(from.y))
  tab.finger_move(css("canvas"), F64(to.x), F64(to.y))
  tab.finger_up()
  look(tab)
  expect is_near(tab, vec2(6500, 3000), 0, is_water)
}
