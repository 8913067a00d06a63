// What may lie over what, on screens of all sizes.
import shading { vec2 }
import test_tabs { BoundingBox, BrowserTab, becomes_true, css, wait }
import ./page_helpers { is_near, is_water, look, open_world, pixel_of }
import ./world { World }

with test_tabs

// Wide windows, an upright one, and phones both ways up.
const screens: List<(Int, Int)> = [
  (1280, 800), (1280, 600), (1000, 640), (1000, 1100), (844, 390), (390, 844), (390, 660),
]

const phones: List<(Int, Int)> = [
  (320, 520), (360, 640), (375, 553), (390, 664), (390, 800), (412, 780), (667, 375), (844, 390),
]

fn resize(tab: BrowserTab, screen: (Int, Int)) {
  tab.resize(screen.0, screen.1)
  wait(200ms)
}

fn are_apart(boxes: [BoundingBox], others: [BoundingBox]) -> Bool {
  not boxes.any(box => others.any(other => box.overlaps(other)))
}

fn names_in(tab: BrowserTab) -> List<BoundingBox> {
  names = tab.bounding_boxes(css(".site"))
  expect names.size == 6
  names
}

// The opening towers and lakes, each with all that it reaches, and their Remove buttons.
fn things_in(tab: BrowserTab) -> List<BoundingBox> {
  World(1, birds_per_flock: 1).land.features.filter(it => it.kind != :fog).flat_map(it => {
    reach = vec2(1, 1) * F32(it.kind.radius)
    corner = pixel_of(tab, it.at.point() - reach)
    width = F64((pixel_of(tab, it.at.point() + reach) - corner).x)
    [
      BoundingBox { x: F64(corner.x), y: F64(corner.y), width, height: width },
      tab.bounding_box("Remove {it.kind.name} {it.id + 1}"),
    ]
  })
}

// ## Any screen

test "the toolbar covers no zoom button" {
  set_time_limit(10m)
  tab = open_world()
  for (width, height) in screens {
    tab.resize(width, height)
    expect tab.is_visible("Zoom in") == (width > 390)
    if width == 390 { continue }
    buttons = tab.bounding_boxes(css(".zoom button"))
    expect buttons.all(it => it.y >= 0.0) and are_apart(buttons, tab.bounding_boxes(css(".tray")))
  }
}

test "the news of four traditions covers no name or control, nor the notebook if the map has room" {
  set_time_limit(10m)
  tab = open_world()
  tab.click("Let the land change by itself")
  tab.click("8×")
  wait(5s)
  tab.click("Pause")
  for thing in ["tower 1", "lake 2", "tower 3", "lake 5"] { tab.click("Remove {thing}") }
  tab.click("8×")
  while tab.texts(css(".fate")).count(fate => fate == "Tradition") < 4 { wait(300ms) }
  tab.click("Pause")
  for (width, height) in screens {
    resize(tab, (width, height))
    toasts = tab.bounding_boxes(css(".toast"))
    expect toasts.size == (if width == 1280 { 3 } else { 1 })
    expect are_apart(toasts, tab.bounding_boxes(css(".site, .season, .tray, .zoom button")))

    // Only a phone on its side has no room on the map.
    expect are_apart(toasts, [tab.bounding_box(css("aside"))]) == (height != 390)
  }
}

test "a window that only has room for one toast shows the newest" {
  set_time_limit(10m)
  tab = open_world()
  tab.click("8×")
  expect becomes_true(8s, () => tab.has_text(css("main"), "A storm has toppled"))
  tab.click("Pause")
  for _ in 0..13 {
    tab.press("f")
    tab.press_in(css("canvas"), "enter")
  }

  for (width, height) in screens {
    resize(tab, (width, height))
    expect tab.is_visible("The map is full. Remove something first.")
    expect tab.is_visible("A storm has toppled the tower on the way from Ashby.") == (width == 1280)
  }
}

// ## Phones

test "on a phone, everything fits and a finger can drag a lake" {
  set_time_limit(10m)
  tab = open_world()
  tab.resize(390, 800)
  wait(100ms)
  for control in ["Add a tower", "Hide the birds"] {
    box = tab.bounding_box(control)
    expect box.x >= 0.0 and box.x + box.width <= 390.0
  }

  (from, to) = (pixel_of(tab, vec2(2700, -3200)), pixel_of(tab, vec2(6500, 2500)))
  tab.finger_down(css("canvas"), F64(from.x), F64(from.y))
  tab.finger_move(css("canvas"), F64(to.x), F64(to.y))
  tab.finger_up()
  look(tab)
  expect is_near(tab, vec2(6500, 3000), 0, is_water)
}

test "on a phone, the toolbar hides no name or thing, and a finger can remove Elmstead's tower" {
  set_time_limit(10m)
  screen = phones[each(0..phones.size)]
  tab = open_world(is_phone: true)
  resize(tab, screen)
  expect are_apart(tab.bounding_boxes(css(".tray")), names_in(tab) + things_in(tab))

  button = tab.bounding_box("Remove tower 3")
  tab.finger_down(css("main"), button.x + button.width / 2.0, button.y + button.height / 2.0)
  tab.finger_up()
  wait(200ms)
  expect not tab.is_visible("Remove tower 3") and tab.attribute("Pause", "aria-pressed") == "false"
}

// Those phones, and a spread of others, upright and on their sides.
fn all_phones() -> List<(Int, Int)> {
  var all = copy phones
  for short in [320, 344, 360, 375, 390, 430] {
    for long in [568, 610, 640, 660, 740, 932] { all.extend([(short, long), (long, short)]) }
  }

  all
}

fn is_in_view(box: BoundingBox, screen: (Int, Int)) -> Bool {
  0.0 <= box.x <= F64(screen.0) - box.width and 0.0 <= box.y <= F64(screen.1) - box.height
}

test "on any phone, each of the toolbar's buttons suits a finger, and none of it hides anything" {
  set_time_limit(10m)
  tab = open_world(is_phone: true)
  tab.click("Pause")

  // Fog has the longest hint.
  tab.click("Add fog")
  for screen in all_phones() {
    resize(tab, screen)
    buttons = tab.bounding_boxes(css(".toolbar button"))
    expect buttons.size == 8 and buttons.all(it => it.width >= 44.0 and it.height >= 44.0)
    for k, button in buttons { expect are_apart([button], buttons[..k]) }

    (parts, names) =
      (tab.bounding_boxes(css(".tray, .hint, .zoom button")) + buttons, names_in(tab))
    expect parts.all(it => is_in_view(it, screen)) and names.all(it => it.y >= 0.0)
    expect are_apart(parts, names + things_in(tab))
  }
}

fn expect_a_clear_toast(tab: BrowserTab, screen: (Int, Int)) {
  toast = tab.bounding_box(css(".toast"))
  expect is_in_view(toast, screen) and toast.width >= 200.0
  expect are_apart([toast], tab.bounding_boxes(css(".site, .season, .tray, .hint")))
}

fn pause_at(news: Str, tab: BrowserTab) {
  tab.click("8×")
  expect becomes_true(10s, () => tab.is_visible(news))
  tab.click("Pause")
}

test "on a phone, the news of a storm and of a tradition is wide, and covers no name or button" {
  set_time_limit(10m)
  tab = open_world(is_phone: true)
  for news in [
    "A storm has toppled the tower on the way from Ashby.",
    "The last bird that knew Ashby’s tower has retired. The bend goes on.",
  ] {
    pause_at(news, tab)
    for screen in phones {
      resize(tab, screen)
      expect tab.is_visible(news)
      expect_a_clear_toast(tab, screen)
    }
  }
}

test "on any phone, a long toast is wide and clear, and is on the map if the phone is tall" {
  set_time_limit(10m)
  tab = open_world(is_phone: true)
  tab.click("Let the land change by itself")
  wait(2s)
  tab.click("Remove tower 3")
  pause_at("The last bird that knew Elmstead’s tower has retired. The bend goes on.", tab)
  tab.click("Add fog")

  // A toast stays for as long as it has the focus.
  tab.focus("Dismiss")
  for screen in all_phones() {
    resize(tab, screen)
    expect_a_clear_toast(tab, screen)
    if screen.0 >= 360 and screen.1 >= 740 {
      expect are_apart([tab.bounding_box(css(".toast"))], [tab.bounding_box(css("aside"))])
    }
  }
}
