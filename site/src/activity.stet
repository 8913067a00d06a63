// What the viewer is doing: which time they're looking at, and what they're about to put down.
import ./land { FeatureKind }
import ./tracing { Trace }

pub type Outlook = present | past(season: Int) | line(OpenLine)

// The followed bird's line of teachers. It's shown over today's land, unless it has a `season`.
pub data OpenLine { traced: Frozen<Trace>, chosen_row: Int? = none, season: Int? = none }

// An open line is a way of looking back, even over today's land.
pub fn Outlook.is_looking_back(self) -> Bool { self is not :present }

// This is none if the land that's shown is today's.
pub fn Outlook.past_season(self) -> Int? {
  match self {
    :present => none
    :past(season) => season
    :line(line) => line.season
  }
}

// What the next press on the map will put down.
pub type Hand = empty | thing(FeatureKind) | bird

pub type Activity { pub readonly outlook: Outlook = :present, pub readonly hand: Hand = :empty }
  // No bird is carried while the viewer looks back. A thing can stay chosen.
  claim @hand != :bird or @outlook is :present

pub fn Activity.new() -> Activity { Activity {} }

pub type Step =
  | choose_thing(FeatureKind)
  | toggle_carrying
  | put_down
  | look_back_to(season: Int)
  | return_to_present
  | open_line(Trace)
  // `season` is none if the row's is no longer kept.
  | choose_row(row: Int, season: Int?)
  // This closes a line or ends a carry, but leaves a chosen thing and the slider as they are.
  | call_off

pub fn Activity.after(self, step: Step) -> Activity {
  match (step, @outlook) {
    (:choose_thing(kind), _) => Activity { hand: @hand.toggled(:thing(kind)) }
    (:toggle_carrying, :present) => Activity { hand: @hand.toggled(:bird) }
    (:toggle_carrying, _) => self
    (:put_down, _) => Activity {}
    (:look_back_to(season), :line(line)) =>
      @turned_to(:line(OpenLine { ..line, chosen_row: none, season }))
    (:look_back_to(season), _) => @turned_to(:past(season))
    (:return_to_present, _) => Activity { hand: @hand }
    (:open_line(traced), _) => @turned_to(:line(OpenLine { traced: Frozen.of(traced) }))
    (:choose_row(row, season), :line(line)) =>
      @turned_to(:line(OpenLine { ..line, chosen_row: row, season }))
    (:choose_row(_, _), _) => self
    (:call_off, :line(_)) => @turned_to(:present)
    (:call_off, _) => @turned_to(@outlook)
  }
}

fn Hand.toggled(self, choice: Hand) -> Hand {
  if self == choice { :empty } else { choice }
}

// Turning to anything else ends a carry.
fn Activity.turned_to(self, outlook: Outlook) -> Activity {
  Activity { outlook, hand: if @hand == :bird { :empty } else { @hand } }
}
