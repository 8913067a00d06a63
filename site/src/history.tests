import ./bird { Flock }
import ./colony { ticks_per_season }
import ./landmarks { Countryside }

fn history_after(ticks: Int) -> History {
  land = Land { countryside: Countryside(1) }
  var colony = Colony(1, 2), history = History()
  for _ in 0..ticks {
    colony.tick(land)
    history.record(colony, land)
  }

  history
}

test "a logged bird leaves an unbroken line from its basket" {
  line = history_after(41).layers[0].segments
  expect line.size == 20 and line[0].from == Flock.ashby.site.point()
  for k in 1..line.size { expect line[k].from == line[k - 1].to }
}

test "the latest 24 seasons are kept, in order" {
  history = history_after(30 * ticks_per_season - 1)
  expect history.layers.map(layer => layer.season) == List.filled_by(24, k => 7 + k)
  expect history.layer_of(9)?.season == 9
  expect history.layer_of(6) is none and history.layer_of(31) is none
}
