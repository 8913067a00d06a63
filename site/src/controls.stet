// What the viewer has set: the pace, what they're doing, what's shown, and the birds' character.
import ./activity { Activity, Step }
import ./colony { Temperament }

pub const speeds: List<Int> = [1, 3, 8]

pub var speed = 1
pub var is_paused = false
pub var is_restless = true
pub var shows_birds = true
pub var temperament = Temperament {}
var doing = Activity()

pub live outlook = @doing.outlook
pub live hand = @doing.hand
pub live is_looking_back = @outlook.is_looking_back()

// Time stands still while the viewer looks back, or chooses where to put a bird down.
pub live pace: F32 = if @is_paused or @is_looking_back or @hand == :bird { 0 } else { F32(@speed) }

pub fn act(step: Step) { @doing = @doing.after(step) }

pub fn play_at(speed: Int) {
  (@speed, @is_paused) = (speed, false)
  act(:return_to_present)
}

pub fn toggle_pause() { @is_paused = not @is_paused }

pub fn toggle_restless() { @is_restless = not @is_restless }

pub fn toggle_birds() { @shows_birds = not @shows_birds }

pub fn set_daring(percent: Int) { @temperament.daring = F64(percent) / 100.0 }

pub fn set_tolerance(meters: Int) { @temperament.tolerance = F32(meters) }
