import shading { Vec2, vec2 }
import test_tabs { TestColor, becomes_true, css, open_tab, wait }
import ./bird { Flock }
import ./landmarks { Countryside }
import ./page_helpers {
  colors_near, drag, is_field, is_fog, is_ghostly, is_gold, is_lamp, is_near, is_newcomer,
  is_red_roof, is_violet, is_water, is_white, look, open_world, run_until, season_in,
}
import ./place { Place }

with test_tabs

test "README.md's example works as it's written" {
  set_time_limit(10m)
  tab = open_world()
  tab.click("Let the land change by itself")
  expect becomes_true(59s, () => season_in(tab) == 6)
  tab.click("Remove tower 3")
  wait(100ms)
  expect tab.texts(css(".detours h3")) == ["Elmstead’s tower"]
  expect tab.texts(css(".detours .fate")) == ["In living memory"]

  tab.click("3×")
  wait(15s)
  expect not tab.is_visible("Tradition") and becomes_true(10s, () => tab.is_visible("Tradition"))
  tab.click("Trace a follower of Elmstead’s tower")
  wait(100ms)
  expect tab.is_visible("Time is stopped") and tab.count(css(".line .row-link")) > 1
  expect tab.texts(css(".witness")) == ["The last of this line to know Elmstead’s tower"]
  tab.press("escape")
  expect tab.count(css(".line")) == 0 and tab.is_visible("Slide to look back")
}

test "the first birds fly out over the fields" {
  set_time_limit(10m)
  tab = open_world()
  look(tab)
  expect is_near(tab, Flock.ashby.site.point() * 0.88, 4, is_newcomer)
  expect colors_near(tab, vec2(-5500, -3000), 1).all(is_field)
}

test "towers, lakes, fog and the loft are drawn where they stand" {
  set_time_limit(10m)
  tab = open_world()
  look(tab)
  expect is_near(tab, vec2(-4500, 700 - 620), 1, is_lamp)
  expect colors_near(tab, vec2(2700, -2700), 1).all(is_water)
  expect colors_near(tab, vec2(-1200, -3400), 1).all(is_fog)
  expect colors_near(tab, vec2(0, -360), 1).all(is_red_roof)
}

test "a cottage that birds can learn has a light in its window" {
  set_time_limit(10m)
  tab = open_world()
  look(tab)
  cottage = Countryside(1).landmarks
      .filter(it => it.kind == :cottage)
      .min_by(it => it.at.squared_distance(Place { x: -5500, y: -3000 }))
    else panic("no cottage")
  expect colors_near(tab, cottage.at.point(), 2).any(color => color.r > 90 and color.r > color.b)
}

test "the birds leave gold lines behind them" {
  set_time_limit(10m)
  tab = open_world()
  on_the_way = vec2(-1200, 200)
  look(tab)
  expect not is_near(tab, on_the_way, 4, is_gold)
  wait(1s)
  look(tab)
  expect is_near(tab, on_the_way, 4, is_gold)

  // Elmstead's birds pass here on their way to the tower, and no flock has a route opposite.
  expect is_near(tab, vec2(2000, 3800), 3, is_gold)
    and not is_near(tab, vec2(-2000, -3800), 1, is_gold)
}

test "the page says so if there's no GPU" {
  expect open_tab("/").is_visible("This page needs WebGPU.")
}

test "a lake can be dragged, removed and put down again" {
  set_time_limit(10m)
  tab = open_world()
  (first, second, third) = (vec2(2700, -2700), vec2(-6000, -3300), vec2(6500, 3000))
  drag(tab, first + vec2(0, -600), second + vec2(0, -600))
  look(tab)
  expect colors_near(tab, second + vec2(0, 700), 0).all(is_water)
  expect not is_near(tab, first, 0, is_water)

  tab.click("Remove lake 2")
  tab.click("Add a lake")
  drag(tab, third, third)
  look(tab)
  expect not is_near(tab, second, 0, is_water)
  expect colors_near(tab, third, 0).all(is_water)
  expect tab.texts(css(".pin .name")) == ["Tower", "Tower", "Fog", "Lake", "Lake"]
}

// Returns the colors on the way from the middle of one new lake to that of another.
fn colors_between_lakes(first: Vec2, second: Vec2) -> List<TestColor> {
  tab = open_world()
  tab.click("Pause")
  for spot in [first, second] {
    tab.click("Add a lake")
    drag(tab, spot, spot)
  }

  look(tab)
  steps = ((second - first).length() / 25).to_int_clamped(1, 200)
  List.filled_by(steps, k => colors_near(tab, first.mix(second, F32(k) / F32(steps)), 0)[0])
}

test "no shore runs between two lakes that overlap" {
  set_time_limit(10m)
  expect colors_between_lakes(vec2(5500, 2600), vec2(6900, 2600)).all(is_water)
}

test "the map is drawn when it has no lakes at all" {
  set_time_limit(10m)
  tab = open_world()
  for lake in ["Remove lake 2", "Remove lake 5"] { tab.click(lake) }
  look(tab)
  expect not is_near(tab, vec2(2700, -2700), 0, is_water)
  expect colors_near(tab, vec2(0, -360), 1).all(is_red_roof)
}

test "the keyboard can add a tower and move it" {
  set_time_limit(10m)
  tab = open_world()
  tab.click("Add a tower")
  tab.press_in(css("canvas"), "enter")
  wait(200ms)
  for _ in 0..3 {
    tab.press_in("Move tower 6", "right")
    wait(100ms)
  }

  look(tab)
  expect is_near(tab, vec2(750, -1500 - 620), 1, is_lamp)
}

test "what's taken away leaves a ghost, and a count of the birds that still bend" {
  set_time_limit(10m)
  tab = open_world()
  wait(2s)
  expect tab.count(css(".detours article")) == 0
  tab.click("Remove lake 5")
  look(tab)
  expect tab.texts(css(".detours h3")) == ["Dunmere’s lake"]
  expect tab.texts(css(".detours .fate")) == ["In living memory"]
  [epitaph] = tab.texts(css(".epitaph")) else panic("there should be one ghost")
  expect 300 < (epitaph.strip_suffix(" still bend")?.to_int() else 0) < 450
  expect is_near(tab, vec2(4300 + 920, 500), 3, is_ghostly)
  expect not is_near(tab, vec2(4300, 500), 0, is_water)

  tab.click("Remove tower 3")
  look(tab)
  lantern = colors_near(tab, vec2(1200, 3500 - 620), 3)
  expect lantern.any(is_ghostly) and not lantern.any(is_lamp)
}

test "a lake on a bent stream leaves a ghost, and one in nobody's way doesn't" {
  set_time_limit(10m)
  tab = open_world()
  tab.click("Let the land change by itself")
  tab.click("8×")
  wait(4s)
  for spot in [vec2(600, 2000), vec2(-4400, -1300)] {
    tab.click("Add a lake")
    drag(tab, spot, spot)
  }

  wait(5s)
  tab.click("Pause")
  tab.click("Remove lake 6")
  tab.click("Remove lake 7")
  look(tab)
  expect tab.texts(css(".detours h3")) == ["Elmstead’s lake"]
  [epitaph] = tab.texts(css(".epitaph")) else panic("there should be one ghost")
  expect 150 < (epitaph.strip_suffix(" still bend")?.to_int() else 0) <= 400
  expect is_near(tab, vec2(600 + 920, 2000), 3, is_ghostly)
}

test "pausing stops the birds, and they can be hidden" {
  set_time_limit(10m)
  tab = open_world()
  stream = Flock.birchover.site.point() * 0.88
  wait(1s)
  tab.click("Pause")
  look(tab)
  paused = colors_near(tab, stream, 4)
  look(tab)
  expect paused.any(is_white) and colors_near(tab, stream, 4) == paused

  tab.click("Hide the birds")
  look(tab)
  expect not is_near(tab, stream, 4, is_white)
}

test "looking back shows an old season's lines and the land as it was" {
  set_time_limit(10m)
  tab = open_world()
  (stream, lake) = (Flock.birchover.site.point() * 0.88, vec2(2700, -2700))
  tab.click("8×")
  wait(3s)
  tab.click("Remove lake 2")
  wait(100ms)
  expect tab.texts(css(".season")) == ["Season 4"]

  tab.type("Look back", "1")
  look(tab)
  expect tab.texts(css(".season")) == ["Season 1"] and tab.count(css(".pin")) == 0
  expect colors_near(tab, lake, 0).all(is_water) and colors_near(tab, stream, 3).any(is_violet)

  tab.click("1×")
  look(tab)
  expect tab.texts(css(".season")) == ["Season 4"] and not is_near(tab, lake, 0, is_water)
}

test "Escape, letting a bird go and unpausing don't end looking back, but a speed does" {
  set_time_limit(10m)
  tab = open_world()
  tab.click("8×")
  run_until(tab, 6)
  tab.click("pick one for me")
  tab.click("Pause")
  wait(100ms)
  tab.type("Look back", "2")
  for step in ["escape", "Stop following", "Pause"] {
    if step == "escape" { tab.press(step) } else { tab.click(step) }
    wait(200ms)
    expect season_in(tab) == 2 and tab.is_visible("Time is stopped") and tab.count(css(".pin")) == 0
  }

  expect tab.attribute("Pause", "aria-pressed") == "false"
  tab.click("3×")
  expect season_in(tab) == 6 and tab.is_visible("Remove tower 3")
}

test "a thing that's put down while looking back comes into view" {
  set_time_limit(10m)
  tab = open_world()
  wait(1500ms)
  tab.click("Add a lake")
  tab.type("Look back", "1")
  drag(tab, vec2(6500, 3000), vec2(6500, 3000))
  expect tab.count(css(".pin")) == 6
}

test "the page says why nothing more can be put on a full map" {
  set_time_limit(10m)
  tab = open_world()
  for added in 0..12 {
    expect not tab.is_visible("The map is full. Remove something first.")
    tab.press("t")
    tab.press_in(css("canvas"), "enter")
    wait(200ms)
    expect tab.count(css(".pin")) == min(6 + added, 16)
  }

  expect tab.is_visible("The map is full. Remove something first.")
}

test "the buttons that add things are disabled just while the map is full" {
  set_time_limit(10m)
  tab = open_world()
  tools = ["Add a tower", "Add a lake", "Add fog"]
  tab.click("Pause")
  for _ in 0..11 {
    tab.click("Add fog")
    tab.press_in(css("canvas"), "enter")
  }

  wait(200ms)
  expect tab.count(css(".pin")) == 16 and tools.all(tool => tab.is_disabled(tool))
  tab.click("Remove tower 1")
  wait(200ms)
  for tool in tools {
    tab.click(tool)
    expect tab.attribute(tool, "aria-pressed") == "true"
  }
}

test "however a thing is put down, it appears or the page says why not" {
  set_time_limit(10m)
  (is_full, looks_back) = (each(false, true), each(false, true))
  tab = open_world()
  wait(1500ms)
  tab.click("Pause")
  for _ in 0..(if is_full { 11 } else { 0 }) {
    tab.press("f")
    tab.press_in(css("canvas"), "enter")
  }

  for done, key in ["t", "l", "f"] {
    tab.press(key)
    if looks_back { tab.type("Look back", "1") }
    if key == "l" {
      tab.press_in(css("canvas"), "enter")
    } else {
      drag(tab, vec2(0, 2000), vec2(0, 2000))
    }

    wait(200ms)
    expect tab.count(css(".pin")) == (if is_full { 16 } else { 6 + done })
    expect tab.has_text(css("main"), "The map is full.") == is_full
  }
}

test "the sliders change the birds' character" {
  set_time_limit(10m)
  tab = open_world()
  expect tab.texts(css(".tally")) == ["0 pairs have split in mid-air so far."]
  tab.type("Daring", "30")
  tab.type("Tolerance", "100")
  expect tab.texts(css("output")) == ["30% of flights try a short cut", "partners split at 100 m"]

  // At the usual tolerance, only a handful have split by now.
  wait(4s)
  expect (tab.texts(css(".tally"))[0].cut(' ').0.replace(",", "").to_int() else 0) > 60
}

// The opening world is the same on each visit, so only the slider can make two differ.
test "the daring slider reaches the birds" {
  set_time_limit(10m)
  tallies = ["0", "0", "50"].map(daring => {
    tab = open_world()
    tab.type("Daring", daring)
    tab.type("Tolerance", "100")
    var tally = List<Text>()
    for _ in 0..4 {
      wait(1s)
      tally.append(tab.texts(css(".tally")))
    }

    tab.close()
    tally
  })

  expect tallies[0] == tallies[1] and tallies[0] != tallies[2]
}

test "the map zooms in, can be dragged, and zooms out again" {
  set_time_limit(10m)
  tab = open_world()
  lake = vec2(2700, -2700)
  tab.click("Pause")
  tab.click("Zoom in")
  drag(tab, vec2(0, -3000), vec2(-1000, 0))
  look(tab)
  expect is_near(tab, lake * 2 + vec2(-1000, 3000) + vec2(0, -1500), 0, is_water)
  expect is_near(tab, vec2(-1000, 3000 - 720), 0, is_red_roof)

  // Each notch of the wheel zooms out by a quarter.
  for _ in 0..3 { tab.scroll_by(css("canvas"), 0.0, 100.0) }
  look(tab)
  expect is_near(tab, vec2(0, -360), 0, is_red_roof)
}

test "a bird that's pressed shows its route, and a tower on it that has gone" {
  set_time_limit(10m)
  tab = open_world()
  tower = vec2(1200, 3500)
  wait(1500ms)
  tab.click("Pause")
  tab.click("Remove tower 3")

  // Some of the birds here are newcomers, who have no route to show.
  for x in [3800, 3500, 3200, 2900] {
    point = vec2(F32(x), 3050 + F32(x) * 0.38)
    drag(tab, point, point)
    if tab.count(css(".stops")) == 1 { break }
  }

  tab.click("Hide the birds")
  look(tab)
  expect tab.texts(css(".bird h3"))[0].ends_with(" of Elmstead")
  expect tab.texts(css(".stops del")) == ["Tower"] and tab.count(css(".stops li")) > 8
  expect is_near(tab, tower + vec2(0, 120), 1, is_white)

  tab.click("Stop following")
  look(tab)
  expect tab.count(css(".stops")) == 0 and not is_near(tab, tower + vec2(0, 120), 1, is_white)

  tab.click("pick one for me")
  wait(100ms)
  expect tab.count(css(".bird h3")) == 1
}

test "a bird can be pressed as it passes a tower" {
  set_time_limit(10m)
  tab = open_world()
  wait(1500ms)
  tab.click("Pause")
  beside_the_tower = vec2(1600, 3600)
  drag(tab, beside_the_tower, beside_the_tower)
  expect tab.texts(css(".bird h3")).any(name => name.ends_with(" of Elmstead"))
}

test "whatever lies under a bird, a press follows the bird and only a drag moves the thing" {
  set_time_limit(10m)
  tab = open_world()
  wait(1500ms)
  tab.click("Pause")
  (spot, bird) = (vec2(-2800, -3400), vec2(-3100, -3800))
  for (tool, thing) in [
    ("Add a tower", "tower 6"), ("Add a lake", "lake 7"), ("Add fog", "fog 8"),
  ] {
    tab.click(tool)
    drag(tab, spot, spot)
    pin = tab.bounding_box("Remove {thing}")

    // A hand isn't quite still, so this slips by a pixel or two.
    drag(tab, bird, bird + vec2(50, 0))
    expect tab.texts(css(".bird h3")).any(name => name.ends_with(" of Birchover"))
    expect tab.bounding_box("Remove {thing}").x == pin.x

    tab.click("Stop following")
    drag(tab, bird, bird + vec2(1000, 0))
    expect tab.count(css(".bird h3")) == 0 and tab.bounding_box("Remove {thing}").x > pin.x + 30.0
    tab.click("Remove {thing}")
  }
}

test "the keyboard can pick a bird from the part of the map in view" {
  set_time_limit(10m)
  tab = open_world()
  wait(1500ms)
  tab.click("Pause")
  for _ in 0..3 { tab.click("Zoom in") }
  for (key, flock) in [("right", "Dunmere"), ("left", "Ashby")] {
    for _ in 0..(if key == "right" { 30 } else { 60 }) { tab.press_in(css("canvas"), key) }
    tab.press_in(css("canvas"), "enter")
    wait(200ms)
    expect tab.texts(css(".bird h3")).any(name => name.ends_with(" of {flock}"))
  }
}

test "a storm topples a tower, and its bend becomes a tradition" {
  set_time_limit(10m)
  tab = open_world()
  tab.click("8×")
  expect becomes_true(
    8s,
    () => tab.is_visible("A storm has toppled the tower on the way from Ashby."),
  )
  expect tab.texts(css(".detours .fate")) == ["In living memory"]

  tab.click("Let the land change by itself")
  news = "The last bird that knew Ashby’s tower has retired. The bend goes on."
  expect becomes_true(10s, () => tab.is_visible(news))
  expect tab.texts(css(".detours .fate")) == ["Tradition"]
}

test "daring birds straighten a bend, and the page says so" {
  set_time_limit(10m)
  tab = open_world()
  tab.click("Let the land change by itself")
  tab.click("8×")
  run_until(tab, 6)
  tab.click("Remove tower 3")
  tab.type("Daring", "50")
  wait(100ms)
  trace = "Trace a follower of Elmstead’s tower"
  expect tab.is_visible(trace) and tab.count(css(".epitaph")) == 1

  news = "The bend for Elmstead’s tower has been straightened."
  expect becomes_true(15s, () => tab.is_visible(news)) and season_in(tab) <= 16
  expect tab.texts(css(".detours .fate")) == ["Straightened"]
  expect not tab.is_visible(trace) and tab.count(css(".epitaph")) == 0
}

test "the keys pause, choose a tool and open the help" {
  tab = open_tab("/")
  tab.press("p")
  tab.press("l")
  expect tab.attribute("Pause", "aria-pressed") == "true"
  expect tab.attribute("Add a lake", "aria-pressed") == "true"
  expect not tab.is_visible("Things to try")
  tab.press("?")
  expect tab.is_visible("Things to try")
  expect tab.has_text(css(".help"), "Lay fog on the birds’ routes")
  tab.click("Close")
  expect not tab.is_visible("Things to try")
}

test "a new countryside starts from the first season, with everything back in place" {
  set_time_limit(10m)
  tab = open_world()
  wait(2s)
  tab.click("Remove lake 5")
  tab.click("pick one for me")
  wait(100ms)
  expect tab.count(css("article")) == 2 and tab.texts(css(".season")) != ["Season 1"]

  tab.click("New countryside")
  tab.click("Start again")
  look(tab)
  expect tab.count(css("article")) == 0 and tab.texts(css(".season")) == ["Season 1"]
  expect is_near(tab, vec2(4300, 500), 0, is_water)
    and not is_near(tab, vec2(-1200, 200), 2, is_gold)
}

test "a new countryside runs at 1×, and keeps all else that the viewer had set" {
  set_time_limit(10m)
  tab = open_world()
  tab.type("Daring", "30")
  tab.type("Tolerance", "1500")
  tab.click("Let the land change by itself")
  tab.press("b")
  tab.click("Zoom in")
  wait(2s)
  for button in ["8×", "Pause", "Add fog"] { tab.click(button) }
  pin = tab.bounding_box("Remove lake 2")
  expect season_in(tab) > 1

  for button in ["New countryside", "Start again"] { tab.click(button) }
  wait(200ms)
  expect season_in(tab) == 1 and tab.attribute("Pause", "aria-pressed") == "false"
  expect ["1×", "Hide the birds", "Add fog"].all(it => tab.attribute(it, "aria-pressed") == "true")
  expect tab.texts(css("output")) == ["30% of flights try a short cut", "partners split at 1,500 m"]
  expect not tab.is_checked("Let the land change by itself")
  expect tab.bounding_box("Remove lake 2") == pin and tab.is_enabled("Zoom out")
}

test "a new countryside asks first, and only a yes loses the world" {
  set_time_limit(10m)
  tab = open_world()
  tab.click("Add a lake")
  drag(tab, vec2(6500, 3000), vec2(6500, 3000))
  wait(2s)
  tab.click("Pause")
  wait(200ms)
  season = tab.texts(css(".season"))
  expect season != ["Season 1"]

  for by_key in [false, true] {
    tab.click("New countryside")
    expect tab.is_visible(
      "The birds, the things that you’ve placed and the bends will all be lost."
    )

    // A second slip of the finger mustn't agree.
    expect tab.is_focused("Keep this one")
    if by_key { tab.press("escape") } else { tab.click("Keep this one") }
    wait(200ms)
    expect not tab.is_visible("Start again") and tab.attribute("Pause", "aria-pressed") == "true"
    expect tab.is_visible("Remove lake 6") and tab.texts(css(".season")) == season
  }

  tab.click("New countryside")
  tab.click("Start again")
  wait(200ms)
  expect tab.count(css(".pin")) == 5 and not tab.is_visible("Remove lake 6")
  expect tab.texts(css(".season")) == ["Season 1"]
}

test "the world and its lines come back after the GPU is lost" {
  set_time_limit(10m)
  tab = open_world()
  wait(1s)
  tab.click("Remove lake 2")
  tab.click("Pause")
  wait(100ms)
  tab.lose_gpu(missing_for: 1s)
  wait(5s)
  look(tab)
  expect is_near(tab, vec2(-1200, 200), 4, is_gold) and tab.count(css(".pin")) == 4
}

// README.md gives this as a limit, so whoever mends it should take that out too.
test "a line that's asked for while the GPU is away freezes a new countryside until Escape" {
  set_time_limit(10m)
  tab = open_world()
  wait(2s)
  tab.click("Remove lake 5")
  wait(100ms)
  tab.lose_gpu(missing_for: 5s)
  for button in ["Trace a follower of Dunmere’s lake", "New countryside", "Start again"] {
    tab.click(button)
  }

  wait(10s)
  expect season_in(tab) == 1 and tab.is_visible("Time is stopped")
  tab.press("escape")
  wait(2s)
  expect season_in(tab) > 1
}
