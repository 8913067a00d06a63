import test_tabs { css, wait }
import ../page_helpers { open_world, pixel_of }
import ../world_helpers { haunted_world, run_seasons }

// A phone's pixel is 45 m, so this is 26 of them across and 14 down.
const half_a_label = vec2(585, 315)

test "a brief label hides under a tenth of the routes that it counts" {
  set_time_limit(5m)
  var world = haunted_world(1)
  run_seasons(edit world, 7)
  expect world.haunting.ghosts.size == 4
  for ghost in world.haunting.ghosts {
    spot = clear_spot_by(ghost.feature)
    followers =
      Flock.all.flat_map(flock => ghost.old_ways.who_bends(ghost.feature, flock, world.colony))
    hidden = followers.count(perch => {
      world.colony.birds[perch].memory.route?.track.any(place => {
        offset = place.point() - spot
        offset.x.abs() < half_a_label.x and offset.y.abs() < half_a_label.y
      }) == true
    })

    expect hidden * 10 < followers.size
  }
}

test "on a phone, a ghost's label is a number in its ring, until the map is zoomed in"
    with test_tabs {
  set_time_limit(10m)
  tab = open_world()
  wait(2s)
  tab.click("Remove lake 5")
  tab.resize(390, 800)
  wait(200ms)
  (label, middle) = (tab.bounding_box(css(".epitaph")), pixel_of(tab, vec2(4300, 500)))
  expect label.width <= 26.0 and label.height <= 14.0
  expect (label.x + label.width / 2.0 - F64(middle.x)).abs() < 1.0
  expect (label.y + label.height / 2.0 - F64(middle.y)).abs() < 1.0

  for _ in 0..3 { tab.scroll_by(css("canvas"), 0.0, -100.0) }
  wait(200ms)
  expect tab.bounding_box(css(".epitaph")).width > 60.0
}
