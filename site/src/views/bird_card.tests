// Carrying the bird that's followed.
import shading { Vec2, direction, vec2 }
import test_tabs { BrowserTab, becomes_true, css, wait }
import ../bird { Flock }
import ../page_helpers { drag, is_near, is_newcomer, look, open_world, pick_an_old_hand, season_in }

with test_tabs

const was_carried = "It was carried, so it won’t learn this way."
const in_its_basket = "It’s in its basket, so it can’t be carried."
const corner = vec2(-8400, -5400)

// Follows a bird that has a route, and has just set out. The world is paused, at 8×.
fn follow_an_old_hand(tab: BrowserTab) {
  tab.click("Let the land change by itself")
  tab.click("8×")
  while season_in(tab) < 4 { wait(200ms) }
  tab.click("Pause")
  pick_an_old_hand(tab)
}

fn is_waiting(tab: BrowserTab) -> Bool {
  tab.texts(css(".hint")).any(hint => hint.ends_with(" down."))
}

fn has_ring_of_sight(tab: BrowserTab, at: Vec2) -> Bool {
  [0.0, 1.6, 3.1, 4.7].all(angle => is_near(tab, at + direction(F32(angle)) * 400, 1, is_newcomer))
}

test "time stops for a carry, and after Escape the bird flies on at the pace that was set" {
  set_time_limit(10m)
  tab = open_world()
  follow_an_old_hand(tab)
  tab.click("8×")
  tab.click("Carry it")
  (season, card) = (season_in(tab), tab.texts(css(".bird article")))
  name = tab.texts(css(".bird h3"))[0].cut_text(" of ").0
  wait(4s)
  expect tab.is_visible("Press the map to put {name} down.")
  expect tab.attribute("Carry it", "aria-pressed") == "true"
  expect season_in(tab) == season and tab.texts(css(".bird article")) == card

  tab.press("escape")
  wait(100ms)
  expect not is_waiting(tab) and not tab.is_visible(was_carried)

  // A season takes a second and a half at 8×.
  before = season_in(tab)
  wait(3s)
  expect season_in(tab) == before + 2
}

test "a bird that's carried while paused waits where it's put, and its track grows from there" {
  set_time_limit(10m)
  tab = open_world()
  follow_an_old_hand(tab)
  bird = tab.texts(css(".bird h3"))
  tab.click("Carry it")
  drag(tab, corner, corner)
  wait(2s)
  look(tab)
  expect has_ring_of_sight(tab, corner) and tab.texts(css(".bird h3")) == bird
  expect tab.attribute("Pause", "aria-pressed") == "true"
  expect tab.is_visible(was_carried) and not is_waiting(tab)

  tab.click("1×")
  wait(2s)
  look(tab)
  expect not has_ring_of_sight(tab, corner) and is_near(tab, corner, 1, is_newcomer)
  expect is_near(tab, corner * 0.98, 2, is_newcomer)

  // It was taken from near Dunmere's release site.
  expect bird[0].ends_with(" of Dunmere")
  expect not is_near(tab, corner.mix(Flock.dunmere.site.point(), 0.2), 2, is_newcomer)
}

test "Enter puts a bird where it would put a lake, and time runs on until it's in its basket" {
  set_time_limit(10m)
  tab = open_world()
  follow_an_old_hand(tab)
  tab.click("Hide the birds")

  // A thing that was chosen before is put back.
  tab.click("Add a lake")
  tab.click("Carry it")
  tab.press_in(css("canvas"), "enter")
  look(tab)
  expect has_ring_of_sight(tab, vec2(0, -1500)) and tab.count(css(".pin")) == 5
  expect tab.attribute("Add a lake", "aria-pressed") == "false"

  // Choosing a pace meanwhile doesn't call it off.
  tab.click("Carry it")
  tab.click("1×")
  wait(3s)
  expect is_waiting(tab) and tab.is_visible(was_carried) and not tab.is_visible(in_its_basket)
  tab.press_in(css("canvas"), "enter")
  expect becomes_true(3s, () => tab.is_disabled("Carry it"))
  expect tab.is_visible(in_its_basket) and not tab.is_visible(was_carried)
  expect becomes_true(5s, () => not tab.is_disabled("Carry it"))
  expect not tab.is_visible(in_its_basket)
}

test "whatever calls a carry off, the next press on the map carries nobody" {
  set_time_limit(10m)
  tab = open_world()
  follow_an_old_hand(tab)
  for way in ["escape", "button", "tool", "key", "slider", "line", "let go", "start again"] {
    pick_an_old_hand(tab)
    card = tab.texts(css(".bird article"))
    tab.click("Carry it")
    expect is_waiting(tab)
    match way {
      "escape" => tab.press("escape")
      "button" => tab.click("Carry it")
      "tool" => for _ in 0..2 { tab.click("Add fog") }
      "key" => for _ in 0..2 { tab.press("t") }
      "slider" => tab.type("Look back", "1")
      "line" => tab.click("Trace its line")
      "let go" => tab.click("Stop following")
      else => for button in ["New countryside", "Start again"] { tab.click(button) }
    }

    wait(100ms)
    expect not is_waiting(tab)
    if way is "slider" | "line" {
      expect tab.is_visible("Stop following") and not tab.is_visible("Carry it")
      tab.press_in("Look back", if way == "line" { "escape" } else { "end" })
      wait(100ms)
    }

    expect tab.count(css(".pin")) == 5 and tab.count(css(".placing")) == 0
    if way is not "let go" | "start again" { expect tab.texts(css(".bird article")) == card }

    // There's no bird here, so the press only lets go of the one that was followed.
    drag(tab, corner, corner)
    expect tab.count(css(".bird article")) == 0
  }
}

test "on a phone, the page says what to do, and a finger on a lake's button puts the bird there" {
  set_time_limit(10m)
  tab = open_world(is_phone: true)
  follow_an_old_hand(tab)
  button = tab.bounding_box("Remove lake 2")
  tab.tap("Carry it")
  (hint, map) = (tab.bounding_box(css(".hint")), tab.bounding_box(css("canvas")))
  expect is_waiting(tab) and hint.x >= 0.0 and hint.x + hint.width <= 390.0
  expect hint.y >= 0.0 and hint.y + hint.height <= map.height

  tab.finger_down(css("canvas"), button.x + button.width / 2.0, button.y + button.height / 2.0)
  wait(100ms)
  tab.finger_up()
  wait(200ms)
  expect tab.is_visible(was_carried) and tab.is_visible("Remove lake 2")
}
