const traced = Trace { rows: [], more: 0 }

fn after_all(steps: [Step]) -> Activity {
  var activity = Activity()
  for step in steps { activity = activity.after(step) }
  activity
}

fn line_with(chosen_row: Int?, season: Int?) -> Outlook {
  :line(OpenLine { traced: Frozen.of(traced), chosen_row, season })
}

test "a thing and a bird take each other's place in the hand, and each is put back if chosen twice" {
  expect after_all([:choose_thing(:lake), :toggle_carrying]).hand == :bird
  expect after_all([:toggle_carrying, :choose_thing(:lake)]).hand == :thing(:lake)
  expect after_all([:choose_thing(:fog), :choose_thing(:lake)]).hand == :thing(:lake)
  expect after_all([:choose_thing(:lake), :choose_thing(:lake)]).hand == :empty
  expect after_all([:toggle_carrying, :toggle_carrying]).hand == :empty
}

test "looking back or calling off ends a carry, but a thing stays chosen" {
  step = each(Step.look_back_to(2), Step.open_line(traced), Step.call_off)
  expect after_all([:toggle_carrying, step]).hand == :empty
  expect after_all([:choose_thing(:lake), step]).hand == :thing(:lake)
}

test "choosing a speed, which returns to the present, doesn't end a carry" {
  expect after_all([:toggle_carrying, :return_to_present]).hand == :bird
}

test "a row is chosen only in an open line, until the slider moves or another line is opened" {
  chosen = after_all([:look_back_to(2), :open_line(traced), :choose_row(0, 4)])
  expect chosen.outlook == line_with(0, 4)
  expect chosen.after(:choose_row(1, none)).outlook == line_with(1, none)
  expect chosen.after(:look_back_to(1)).outlook == line_with(none, 1)
  expect chosen.after(:open_line(traced)).outlook == line_with(none, none)
  expect after_all([:choose_row(0, 4)]).outlook == :present
}

test "calling off closes a line, but doesn't end looking back by the slider" {
  expect after_all([:open_line(traced), :look_back_to(2), :call_off]).outlook == :present
  expect after_all([:look_back_to(2), :call_off]).outlook == :past(2)
}

test "choosing a thing or putting it down returns to the present" {
  back = each(Step.look_back_to(2), Step.open_line(traced))
  expect after_all([back, :choose_thing(:fog)]).outlook == :present
  expect after_all([:choose_thing(:fog), back, :put_down]) == Activity()
}
