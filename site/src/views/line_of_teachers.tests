import shading { vec2 }
import test_tabs { BrowserTab, TestColor, css, wait }
import ../page_helpers {
  colors_near, colors_south_of, drag, is_near, is_water, is_white, look, open_world,
  pick_an_old_hand, run_until, season_in,
}

with test_tabs

const lake = vec2(4300, 500)
const trace_a_follower = "Trace a follower of Dunmere’s lake"

// Dunmere's lake has gone as this season began, and the world is running at 8×.
fn without_the_lake(season: Int) -> BrowserTab {
  tab = open_world()
  tab.click("Let the land change by itself")
  tab.click("8×")
  run_until(tab, season)
  tab.click("Remove lake 5")
  wait(100ms)
  tab
}

fn teachers_in(tab: BrowserTab) -> List<Text> { tab.texts(css(".line .row-link")) }

fn numbers_in(tab: BrowserTab, column: Int) -> List<Int> {
  tab.texts(css(".line td:nth-child({column})")).map(text => text.to_int() else panic("no number"))
}

// Dunmere's routes all cross this strip, soon after they set out. It misses the landmarks' rings.
fn across_the_routes(tab: BrowserTab) -> List<TestColor> {
  colors_south_of(tab, vec2(7080, -200), 1200)
}

// Where the lessons agree, the oldest is only a blue rim, which blends with the next.
fn is_oldest_lesson(color: TestColor) -> Bool { color.b > 230 and color.b > color.g > color.r + 40 }

fn is_bright(color: TestColor) -> Bool { color.r + color.g + color.b > 300 }

test "a tradition's follower is traced back to the lake, and Escape returns to the present" {
  set_time_limit(10m)
  tab = without_the_lake(6)
  while tab.texts(css(".detours .fate")) != ["Tradition"] { wait(500ms) }
  tab.click("Hide the birds")
  look(tab)
  stream = vec2(-3400, -4100)
  expect is_near(tab, stream, 2, is_bright)

  tab.click(trace_a_follower)
  look(tab)
  expect not is_near(tab, stream, 2, is_bright)
  expect across_the_routes(tab).any(is_white) and across_the_routes(tab).any(is_oldest_lesson)
  (now, bird) = (season_in(tab), tab.texts(css(".bird h3")))
  expect bird[0].ends_with(" of Dunmere") and tab.is_focused(css(".line"))
  expect tab.texts(css(".witness")) == ["The last of this line to know Dunmere’s lake"]
  wait(4s)
  expect season_in(tab) == now and tab.is_visible("Time is stopped")

  tab.click(teachers_in(tab)[0])
  look(tab)
  expect not across_the_routes(tab).any(is_oldest_lesson)

  founder = teachers_in(tab).last() else panic("there should be rows")
  expect tab.is_visible("{founder} was a founder, which found its first route untaught.")
  tab.click(founder)
  look(tab)
  expect season_in(tab) == numbers_in(tab, 2).last() and colors_near(tab, lake, 0).all(is_water)
  expect tab.texts(css(".line [aria-current=true]")) == [founder]
  expect across_the_routes(tab).any(is_oldest_lesson)

  tab.press("escape")
  look(tab)
  expect tab.count(css(".line")) == 0 and not is_near(tab, lake, 0, is_water)
  expect tab.texts(css(".bird h3")) == bird

  // A season takes a second and a half at 8×.
  before = season_in(tab)
  wait(3s)
  expect season_in(tab) == before + 2
}

test "a line that's opened and closed while paused leaves the world paused" {
  set_time_limit(10m)
  tab = without_the_lake(3)
  tab.click("Pause")
  tab.click(trace_a_follower)
  wait(100ms)
  [title] = tab.texts(css(".line h4")) else panic("there should be a line")
  expect tab.count(css(".epitaph.brief")) == 1
  name = title.strip_suffix("’s line") else panic("it has no name")
  expect tab.is_visible("The last of this line to know Dunmere’s lake is {name} itself.")

  for by_key in [false, true] {
    if by_key { tab.press("escape") } else { tab.click("Close the line") }
    wait(2s)
    expect tab.count(css(".line")) == 0 and tab.attribute("Pause", "aria-pressed") == "true"
    expect season_in(tab) == 3
    tab.click("Trace its line")
    wait(100ms)
    expect tab.texts(css(".line h4")) == [title] and tab.is_focused(css(".line"))
  }
}

test "whatever ends looking back closes the line, and a press on the map doesn't" {
  set_time_limit(10m)
  tab = without_the_lake(3)
  for way in ["speed", "slider", "tool", "let go", "start again"] {
    tab.click(trace_a_follower)
    wait(100ms)
    bird = tab.texts(css(".bird h3"))
    drag(tab, vec2(-3100, -3800), vec2(-3100, -3800))
    tab.type("Look back", "1")
    expect tab.count(css(".line")) == 1 and tab.texts(css(".bird h3")) == bird
    match way {
      "speed" => tab.click("1×")
      "slider" => tab.press_in("Look back", "end")
      "tool" => for _ in 0..2 { tab.click("Add fog") }
      "let go" => tab.click("Stop following")
      else => for button in ["New countryside", "Start again"] { tab.click(button) }
    }

    wait(100ms)
    expect tab.count(css(".line")) == 0 and tab.is_visible("Slide to look back")
  }
}

test "a thing stays chosen while a line is open, and putting it down returns to the present" {
  set_time_limit(10m)
  tab = without_the_lake(6)
  tab.click("Pause")
  tab.click("Add a lake")
  for step in ["escape", "trace", "row", "slide"] {
    match step {
      "escape" => tab.press("escape")
      "trace" => tab.click(trace_a_follower)
      "row" => tab.click(teachers_in(tab)[0])
      else => tab.type("Look back", "1")
    }

    wait(100ms)
    expect tab.attribute("Add a lake", "aria-pressed") == "true"
    expect tab.has_text(css(".hint"), "Press the map to put it down. Birds fly round a lake")
    expect tab.count(css(".line")) == (if step == "escape" { 0 } else { 1 })
    expect tab.count(css(".line [aria-current=true]")) == (if step == "row" { 1 } else { 0 })
  }

  bird = tab.texts(css(".bird h3"))
  expect season_in(tab) == 1 and bird.size == 1
  tab.press_in(css("canvas"), "enter")
  wait(200ms)
  expect tab.is_visible("Remove lake 6") and tab.count(css(".line, .hint")) == 0
  expect season_in(tab) == 6 and tab.attribute("Pause", "aria-pressed") == "true"
  expect tab.texts(css(".bird h3")) == bird
}

test "a bird that has no route has no line to trace" {
  set_time_limit(10m)
  tab = open_world()
  tab.click("Pause")
  tab.click("pick one for me")
  wait(100ms)
  expect tab.has_text(css(".bird"), "It has no way home yet")
    and not tab.is_visible("Trace its line")
  expect tab.has_text(css(".bird"), "in green")
}

test "every row of a long line can be read and chosen, whether or not its season is kept" {
  set_time_limit(20m)
  tab = without_the_lake(6)
  run_until(tab, 66)
  tab.click("Pause")
  pick_an_old_hand(tab)
  tab.click("Trace its line")
  wait(100ms)
  (now, teachers, seasons) = (season_in(tab), teachers_in(tab), numbers_in(tab, 2))
  expect teachers.size == 20 and tab.has_text(css(".ending"), " more, which are no longer kept.")
  expect seasons[0] > now - 24 and seasons[19] <= now - 24
  expect numbers_in(tab, 3).all(cost => 400 < cost < 1200)
  expect numbers_in(tab, 4).all(shared => shared <= tab.count(css(".stops li")) - 1)

  for width in [1280, 1000, 390] {
    tab.resize(width, 700)

    // The table's own box is a stop on the way to its first row.
    tab.press_in("Close the line", "tab")
    for k, teacher in teachers {
      tab.press("tab")
      tab.press("enter")
      expect tab.texts(css(".line [aria-current=true]")) == [teacher]
      is_kept = seasons[k] > now - 24
      expect season_in(tab) == (if is_kept { seasons[k] } else { now })
      expect tab.is_visible("Season {seasons[k]} is no longer kept, so this is today’s land.")
        != is_kept

      (name, notebook) = (tab.bounding_box(teacher), tab.bounding_box(css("aside")))
      expect name.y >= notebook.y and name.y + name.height <= 700.0
      if not is_kept {
        note = tab.bounding_box(css("#row-note-{k}"))
        expect note.y + note.height <= 700.0
      }
    }

    table = tab.bounding_box(css(".line table"))
    expect table.x >= tab.bounding_box(css("aside")).x and table.x + table.width <= F64(width)
  }
}

fn is_pink(color: TestColor) -> Bool { color.r > 235 and color.b > 170 and color.g < 130 }

test "a card names the colors of the routes that are drawn, and no others" {
  set_time_limit(10m)
  tab = without_the_lake(3)
  tab.click("Pause")
  tab.click("Hide the birds")
  tab.click(trace_a_follower)
  wait(100ms)
  expect tab.has_text(css(".bird"), "in white") and not tab.has_text(css(".bird"), "in pink")

  tab.press("escape")
  look(tab)
  expect tab.has_text(css(".bird"), "in white") and tab.has_text(css(".bird"), "in pink")
  expect across_the_routes(tab).any(is_pink)

  tab.type("Look back", "1")
  look(tab)
  expect tab.has_text(css(".bird"), "Its way home cost ")
  expect not tab.has_text(css(".bird"), "in white") and not tab.has_text(css(".bird"), "in pink")
  expect not across_the_routes(tab).any(color => is_pink(color) or is_white(color))
}
