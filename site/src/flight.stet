// One flight, stroke by stroke. It holds its own evidence: the track that was flown is kept beside
// the landmarks that were learned from it.
import ./land { Land, is_in_sight }
import ./landmarks { Landmark }
import ./place { Meters, Place, loft }

// A bird moves about this far in one tick, and never farther than the longest.
pub const stroke = 90
pub const longest_stroke = 100

// A bird that isn't home after this many strokes is picked up by its keeper. It's less than a
// season, so a bird that isn't carried is in the loft at least once a season.
pub const endurance = 140

// A bird that comes this near to the loft is home.
pub const doorstep = 120

pub type Flight {
  pub readonly track: List<Place>,
  pub readonly landmarks: List<Landmark> = [],
  pub readonly energy: Int = 0,
} where track.size >= 1
  // The bird has flown within sight of every landmark.
  claim every landmark in @landmarks {
    any place in @track { place.is_within(400, landmark.at) }
  }
  // It never skipped a part of the way, and no part was free.
  claim every i in 1..@track.size { @track[i - 1].is_within(100, @track[i]) }
  claim @energy >= @track.size - 1
  // Birds steer by the list, so nothing on it is ever dropped, moved or repeated.
  claim every method { @landmarks.starts_with(old @landmarks) }
  claim every later in 0..@landmarks.size {
    every earlier in 0..later { @landmarks[earlier] != @landmarks[later] }
  }

pub fn Flight.new(start: Place) -> Flight {
  claim result.track == [start] and result.landmarks.is_empty() and result.energy == 0

  Flight { track: [start] }
}

pub fn Flight.place(self) -> Place {
  claim @track.last() == result

  @track[@track.size - 1]
}

pub fn Flight.is_home(self) -> Bool {
  claim result == (@track.last() is some(end) and end.x * end.x + end.y * end.y <= 120 * 120)

  @place().is_within(doorstep, loft)
}

// A stroke adds one place to the track, and is paid for there. It keeps the landmarks in their
// order, and what the bird notices goes at the end, unless it's on the list already.
pub spec fn is_one_stroke(before: Flight, after: Flight, land: Land, is_alone: Bool) -> Bool {
  to = after.place()
  seen = land.landmark_seen(to)
  noted = if seen is some(it) and not before.landmarks.has(it) { [it] } else { [] }
  after.track == before.track + [to]
    and after.energy == before.energy + land.effort(to, is_alone)
    and after.landmarks == before.landmarks + noted
}

// Flies one stroke, pays for it, and notes the landmark that's in sight, if it's a new one.
pub fn Flight.advance(edit self, to: Place, land: Land, is_alone: Bool) {
  require @place().is_within(longest_stroke, to)
  claim @place() == to and is_one_stroke(old self, self, land, is_alone)
  claim every landmark in @landmarks {
    (old @landmarks).has(landmark) or is_in_sight(land, to, landmark)
  }

  @track.push(to)
  @energy += land.effort(to, is_alone)
  landmark = land.landmark_seen(to) else return

  // A landmark stays in sight for several strokes, so it's usually the last on the list.
  if @landmarks.last() != landmark and not @landmarks.has(landmark) { @landmarks.push(landmark) }
}

// ## Getting home in time

// How long a way to the loft the bird can still finish, in meters.
pub fn Flight.range(self) -> Int { doorstep + stroke * (endurance + 1 - @track.size) }

// Whether the bird could still get home, if its next stroke took it here.
pub fn Flight.can_afford(self, to: Place) -> Bool {
  range_left = @range() - stroke
  to.squared_distance(loft) <= range_left * range_left
}

// Where a stroke straight toward the loft would take the bird.
pub fn Flight.homeward(self) -> Place {
  claim @place().is_within(100, result)
  claim if @range() >= 90 and @place().squared_distance(loft) <= @range() * @range() {
    @can_afford(result)
  }

  at = @place()
  if at.is_within(stroke, loft) { return loft }
  distance = (at.squared_distance(loft) - 1).isqrt() + 1
  to = Place { x: drawn_in(at.x, distance), y: drawn_in(at.y, distance) }

  // The stroke is 90 m, and a little more for rounding toward the loft.
  prove at.squared_distance(to) * (distance * distance)
    <= 8100 * at.squared_distance(loft) + 362 * (distance * distance)
  proof cancel_square(at.squared_distance(to), 10_000, distance)
  proof cancel_square(to.squared_distance(loft), (distance - 90) * (distance - 90), distance)
  prove if @range() >= 90 and at.squared_distance(loft) <= @range() * @range() {
    @can_afford(to)
  } by {
    square_both(@range(), max(distance - 1, @range()))
    square_both(distance - 90, @range() - 90)
  }

  to
}

// One coordinate of a place that's `distance` from the loft, once it's a stroke nearer.
fn drawn_in(meters: Meters, distance: Int) -> Meters {
  proved require distance >= 90 and meters * meters <= distance * distance
  spec square = distance * distance
  claim result * result * square <= meters * meters * (distance - 90) * (distance - 90)
  claim (meters - result) * (meters - result) * square <= 8100 * meters * meters + 181 * square

  nearer = meters * (distance - stroke) / distance
  proof square_both(nearer.abs() * distance, meters.abs() * (distance - 90))
  proof square_both((meters - nearer).abs() * distance, 90 * meters.abs() + distance)
  nearer
}

proof fn square_both(a: Int, b: Int) {
  require 0 <= a <= b
  claim a * a <= b * b
}

proof fn cancel_square(a: Int, b: Int, n: Int) {
  require n > 0 and a * (n * n) <= b * (n * n)
  claim a <= b
}

expect Flight(Place { x: -300, y: 400 }).homeward() == Place { x: -246, y: 328 }
