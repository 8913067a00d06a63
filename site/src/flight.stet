// One flight, stroke by stroke. It holds its own evidence: the track that was flown is kept beside
// the landmarks that were learned from it.
import ./land { Land, is_in_sight, sight }
import ./landmarks { Landmark }
import ./place { Place, loft }

// A bird moves no farther than this in one tick.
pub const longest_stroke = 100

// A bird that comes this near to the loft is home.
pub const doorstep = 120

pub type Flight {
  pub readonly track: List<Place>,
  pub readonly landmarks: List<Landmark> = [],
  pub readonly energy: Int = 0,
} where track.size >= 1
  // The bird has flown within sight of every landmark.
  claim every landmark in @landmarks {
    any place in @track { place.is_within(sight, landmark.at) }
  }
  // It never skipped a part of the way, and no part was free.
  claim every i in 1..@track.size { @track[i - 1].is_within(longest_stroke, @track[i]) }
  claim @energy >= @track.size - 1

pub fn Flight.new(start: Place) -> Flight { Flight { track: [start] } }

pub fn Flight.place(self) -> Place { @track[@track.size - 1] }

pub fn Flight.is_home(self) -> Bool {
  claim result == (@track.last() is some(end) and end.x * end.x + end.y * end.y <= 120 * 120)

  @place().is_within(doorstep, loft)
}

// Flies one stroke, pays for it, and notes the landmark that's in sight, if it's a new one.
pub fn Flight.advance(edit self, to: Place, land: Land, is_alone: Bool) {
  require @place().is_within(longest_stroke, to)
  claim @track == old @track + [to]
  claim @energy == old @energy + land.effort(to, is_alone)
  claim every landmark in @landmarks {
    (old @landmarks).has(landmark) or is_in_sight(land, to, landmark)
  }

  claim if land.landmark_seen(to) is some(landmark) { @landmarks.has(landmark) }

  @track.push(to)
  @energy += land.effort(to, is_alone)
  landmark = land.landmark_seen(to) else return
  if not @landmarks.has(landmark) { @landmarks.push(landmark) }
}
