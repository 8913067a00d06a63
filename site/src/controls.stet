// What the viewer has set: the pace, what's shown, and the birds' character.
import ./colony { Temperament }

pub const speeds: List<Int> = [1, 3, 8]

pub var speed = 1
pub var is_paused = false
pub var is_restless = true
pub var shows_birds = true
pub var past_season: Int? = none
pub var is_line_open = false
pub var chosen_row: Int? = none
pub var is_carrying = false
pub var temperament = Temperament {}

// An open line is a way of looking back, even over today's land.
pub live is_looking_back = @past_season is not none or @is_line_open

// Time stands still while the viewer looks back, or chooses where to put a bird down.
pub live pace: F32 = if @is_paused or @is_looking_back or @is_carrying { 0 } else { F32(@speed) }

pub fn play_at(speed: Int) {
  (@speed, @is_paused) = (speed, false)
  return_to_present()
}

pub fn toggle_pause() { @is_paused = not @is_paused }

pub fn toggle_restless() { @is_restless = not @is_restless }

pub fn toggle_birds() { @shows_birds = not @shows_birds }

pub fn toggle_carrying() { @is_carrying = not @is_carrying }

pub fn stop_carrying() { @is_carrying = false }

pub fn look_back_to(season: Int) {
  (@past_season, @chosen_row) = (season, none)
  stop_carrying()
}

pub fn return_to_present() {
  (@past_season, @is_line_open, @chosen_row) = (none, false, none)
}

pub fn open_line() {
  (@past_season, @is_line_open, @chosen_row) = (none, true, none)
  stop_carrying()
}

pub fn close_line() {
  if @is_line_open { return_to_present() }
}

// `season` is none if the row's is no longer kept.
pub fn choose_row(row: Int, season: Int?) { (@past_season, @chosen_row) = (season, row) }

pub fn set_daring(percent: Int) { @temperament.daring = F64(percent) / 100.0 }

pub fn set_tolerance(meters: Int) { @temperament.tolerance = F32(meters) }
