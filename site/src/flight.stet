// One flight, stroke by stroke. It holds its own evidence: the track that was flown is kept beside
// the landmarks that were learned from it.
import ./land { Land, is_in_sight }
import ./landmarks { Landmark }
import ./place { Place, loft }

// A bird moves no farther than this in one tick.
pub const longest_stroke = 100

// A bird that comes this near to the loft is home.
pub const doorstep = 120

pub type Flight {
  pub readonly track: List<Place>,
  pub readonly landmarks: List<Landmark> = [],
  pub readonly energy: Int = 0,
} where track.size >= 1
  // The bird has flown within sight of every landmark.
  claim every landmark in @landmarks {
    any place in @track { place.is_within(400, landmark.at) }
  }
  // It never skipped a part of the way, and no part was free.
  claim every i in 1..@track.size { @track[i - 1].is_within(100, @track[i]) }
  claim @energy >= @track.size - 1
  // Birds steer by the list, so nothing on it is ever dropped, moved or repeated.
  claim every method { @landmarks.starts_with(old @landmarks) }
  claim every later in 0..@landmarks.size {
    every earlier in 0..later { @landmarks[earlier] != @landmarks[later] }
  }

pub fn Flight.new(start: Place) -> Flight {
  claim result.track == [start] and result.landmarks.is_empty() and result.energy == 0

  Flight { track: [start] }
}

pub fn Flight.place(self) -> Place {
  claim @track.last() == result

  @track[@track.size - 1]
}

pub fn Flight.is_home(self) -> Bool {
  claim result == (@track.last() is some(end) and end.x * end.x + end.y * end.y <= 120 * 120)

  @place().is_within(doorstep, loft)
}

// A stroke adds one place to the track, and is paid for there. It keeps the landmarks in their
// order, and what the bird notices goes at the end, unless it's on the list already.
pub spec fn is_one_stroke(before: Flight, after: Flight, land: Land, is_alone: Bool) -> Bool {
  to = after.place()
  seen = land.landmark_seen(to)
  noted = if seen is some(it) and not before.landmarks.has(it) { [it] } else { [] }
  after.track == before.track + [to]
    and after.energy == before.energy + land.effort(to, is_alone)
    and after.landmarks == before.landmarks + noted
}

// Flies one stroke, pays for it, and notes the landmark that's in sight, if it's a new one.
pub fn Flight.advance(edit self, to: Place, land: Land, is_alone: Bool) {
  require @place().is_within(longest_stroke, to)
  claim @place() == to and is_one_stroke(old self, self, land, is_alone)
  claim every landmark in @landmarks {
    (old @landmarks).has(landmark) or is_in_sight(land, to, landmark)
  }

  @track.push(to)
  @energy += land.effort(to, is_alone)
  landmark = land.landmark_seen(to) else return
  if not @landmarks.has(landmark) { @landmarks.push(landmark) }
}
