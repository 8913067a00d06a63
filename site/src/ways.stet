// The ways that the flocks fly home, and which birds have changed theirs for a tower or a lake.
import ./bird { Flock }
import ./colony { Colony }
import ./land { Feature, FeatureKind }
import ./place { Place }

// Every so many strokes of a track are enough to tell where it goes.
const strokes_per_stop = 4
const stops_on_the_straight_way = 24

// Streams wander by this much with no cause at all.
const wander = 200

// A route that's this near to the middle of a lake runs along its shore.
const shore = 1300

// One that's this near goes through the lake, and doesn't just clip its edge.
const deep_water = 800

// A route that's this near to a tower's spot goes by it already, so the tower can't draw it aside.
const beside_a_tower = 600

// A tower has only drawn a route aside if that now comes nearer than this.
const reach_of_a_tower = 900

// The one rule for who bends for what. It's given how far from the feature's middle a route passes
// `now`, and how far it passed `before` the feature came. One side is positive, and one negative.
fn bends_for(kind: FeatureKind, before: Int, now: Int) -> Bool {
  // A bird that flies as its flock always did bends for nothing, however crooked that way is.
  claim if (now - before).abs() <= 200 { not result }

  // Nor does one that has kept clear on the same side, or one that flies through a lake.
  claim if min(before, now) >= 1000 or max(before, now) <= -1000 { not result }
  claim if kind == :lake and now.abs() <= 800 { not result }

  // One that went through a lake and now goes round it always does, by either side and however
  // wide.
  claim if kind == :lake and before.abs() < 800 and now.abs() >= 1000 { result }

  // So does one that was out of a tower's warm air, and now flies close enough to learn it.
  claim if kind == :tower and before.abs() > 800 and now.abs() < 400 { result }

  // No other bird counts: only one that has come much nearer to a tower, or one whose old way led
  // through a lake or on its other side.
  claim if result {
    match kind {
      :tower => before.abs() > 600 and now.abs() < 900 and now.abs() * 2 < before.abs()
      :lake => before.abs() < 1000 or (before < 0) != (now < 0)
      :fog => false
    }
  }

  if (now - before).abs() <= wander { return false }
  match kind {
    :tower => before.abs() > beside_a_tower and now.abs() < min(before.abs() / 2, reach_of_a_tower)
    :lake => now.abs() > deep_water and before * now.sign() < kind.radius
    :fog => false
  }
}

type Track = List<Place> where it.size >= 1

// Each flock's routes as they were at one moment. Copies share them.
pub type Ways { flocks: List<Frozen<List<Track>>> }

// A flock that has no routes yet would fly straight home.
pub fn Ways.of(colony: Colony) -> Ways {
  Ways {
    flocks: Flock.all.map(flock => {
      tracks = tracks_of(flock, colony).map(((_, track)) => track)
      Frozen.of(if tracks.is_empty() { [straight_way(flock)] } else { tracks })
    }),
  }
}

// Each bird's perch, and its track. A newcomer goes wherever its partner does.
fn tracks_of(flock: Flock, colony: Colony) -> List<(Size, Track)> {
  var tracks = List<(Size, Track)>()
  for perch, bird in colony.birds {
    if bird.flock != flock { continue }
    guide = if bird.knows_the_way() { perch } else { colony.partner(perch) else perch }
    route = colony.birds[guide].memory.route else continue
    stops = route.track.size.ceil_div(strokes_per_stop)
    tracks.push((perch, List.filled_by(stops, k => route.track[k * strokes_per_stop])))
  }

  tracks
}

fn straight_way(flock: Flock) -> Track {
  step = flock.site.point() / stops_on_the_straight_way
  List.filled_by(stops_on_the_straight_way, k => Place.nearest_to(step * F32(k + 1)))
}

// How far from a spot a track passes. It's negative on one side of the flock's way home.
fn offset_of(track: Track, flock: Flock, spot: Place) -> Int {
  nearest = track.min_by(place => place.squared_distance(spot)) else panic("an empty track")
  offset = nearest.point() - spot.point()
  side: F32 = if flock.site.point().cross(offset) < 0 { -1 } else { 1 }
  (offset.length() * side).to_int_clamped()
}

// How the bird on a `perch` passes a spot `now`, and how the `old_track` with that index did
// `before`.
data Passing { perch: Size, now: Int, before: Int, old_track: Int }

// Birds retire and swap routes, so a flock's old and new tracks are each put in order from one side
// to the other, and those that have the same place in the order are compared.
fn Ways.passings(self, spot: Place, flock: Flock, colony: Colony) -> List<Passing> {
  // What's beyond the loft is on neither side of a flock's way.
  if flock.site.point().dot(spot.point()) <= 0 { return [] }

  tracks = @flocks[Int(flock)].value
  old_order = List.filled_by(tracks.size, k => (offset_of(tracks[k], flock, spot), k)).sorted()
  order = tracks_of(flock, colony)
    .map(((perch, track)) => (offset_of(track, flock, spot), perch))
    .sorted()
  List.filled_by(order.size, k => {
    (before, old_track) = old_order[k * old_order.size / order.size]
    (now, perch) = order[k]
    Passing { perch, now, before, old_track }
  })
}

// The perches of those in a flock that bend for a feature, if these are the ways from before it
// came.
pub fn Ways.who_bends(self, feature: Feature, flock: Flock, colony: Colony) -> List<Size> {
  @passings(feature.at, flock, colony)
    .filter(it => bends_for(feature.kind, it.before, it.now))
    .map(it => it.perch)
}

pub fn Ways.followers(self, feature: Feature, flock: Flock, colony: Colony) -> Int {
  @who_bends(feature, flock, colony).size
}

// How many of these ways lead through a feature. Only a lake blocks any.
pub fn Ways.blocked_by(self, feature: Feature) -> Int {
  if feature.kind != :lake { return 0 }
  @flocks.sum(tracks => tracks.value.count(track => track.any(place => feature.covers(place))))
}

// A bird that has only come up to a lake's shore since it came was on its way through it.
pub fn Ways.allow_for_latecomers(edit self, lake: Feature, colony: Colony) {
  for flock in Flock.all {
    passings = @passings(lake.at, flock, colony)
    if not passings.any(has_come_to_the_shore) { continue }
    tracks = passings.map(it => if has_come_to_the_shore(it) {
      [lake.at]
    } else {
      @flocks[Int(flock)].value[it.old_track]
    })

    @flocks[Int(flock)] = Frozen.of(tracks)
  }
}

fn has_come_to_the_shore(passing: Passing) -> Bool {
  distance = passing.now.abs()
  FeatureKind.lake.radius < distance < shore
    and passing.before * passing.now.sign() > distance + wander
}

pub fn Ways.take_over(edit self, flock: Flock, older: Ways) {
  @flocks[Int(flock)] = older.flocks[Int(flock)]
}
