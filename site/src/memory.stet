// What one pigeon knows. It can't be copied, and no other module can write its fields, so the only
// way to put a route in it is to fly one.
import ./flight { Flight, is_one_stroke }
import ./land { Land, is_in_sight }
import ./place { Place }

// `route` is the flight that the bird remembers, and `flight` is the one that it's on.
pub unique type Memory {
  pub readonly site: Place,
  pub readonly route: Flight? = none,
  pub readonly flight: Flight,
}
  // A flight only begins away from the release site if the bird is carried there.
  claim every method except [carry_to] {
    @flight.track[0] == @site or @flight.track[0] == old @flight.track[0]
  }
  claim every method { @site == old @site }
  // A remembered route was flown all the way from the release site to the loft.
  claim if @route is some(route) { route.track[0] == @site and route.is_home() }
  // Whatever a bird does, it keeps its route or takes up the cheaper one that it has just flown.
  claim every method {
    identical(@route, old @route)
      or (identical(@route, some(old @flight)) and is_cheaper(old @flight, old @route))
  }

// Any way home is better than none.
pub spec fn is_cheaper(flight: Flight, route: Flight?) -> Bool {
  if route is some(known) { flight.energy < known.energy } else { true }
}

pub fn Memory.new(site: Place) -> Memory {
  claim result.route is none and result.flight.landmarks.is_empty()
  claim result.flight.track == [site]

  Memory { site, flight: Flight(site) }
}

// Whether this flight began somewhere else than the release site.
pub fn Memory.is_displaced(self) -> Bool {
  claim result == (@flight.track.first() != @site)

  @flight.track[0] != @site
}

// A route runs from the release site. If part of the way counted, no whole flight could beat it.
pub fn Memory.has_flown_the_whole_way(self) -> Bool {
  claim result == (@flight.track[0] == @site and @flight.is_home())

  @flight.is_home() and not @is_displaced()
}

pub fn Memory.fly(edit self, to: Place, land: Land, is_alone: Bool) {
  require @flight.place().is_within(flight.longest_stroke, to)
  claim @flight.place() == to and is_one_stroke(old @flight, @flight, land, is_alone)
  claim identical(@route, old @route)
  claim every landmark in @flight.landmarks {
    (old @flight.landmarks).has(landmark) or is_in_sight(land, to, landmark)
  }

  @flight.advance(to, land, is_alone)
}

// Gives up the flight that the bird was on, and begins another here.
pub fn Memory.carry_to(edit self, spot: Place) {
  claim @flight.track == [spot] and @flight.landmarks.is_empty() and @flight.energy == 0
  claim identical(@route, old @route)

  @flight = Flight(spot)
}

// Ends the flight, at the loft or short of it, and makes ready for the next. Returns whether the
// bird took it as its route.
pub fn Memory.finish(edit self) -> ignorable Bool {
  claim result == (old @has_flown_the_whole_way() and is_cheaper(old @flight, old @route))
  claim identical(@route, if result { some(old @flight) } else { old @route })
  claim @flight.track == [@site] and @flight.landmarks.is_empty() and @flight.energy == 0

  // No bird is ever left without a way home, or with a dearer one than it had.
  claim if old @route is some(before) { @route is some(after) and after.energy <= before.energy }

  is_whole = @has_flown_the_whole_way()
  flown = replace(edit @flight, Flight(@site))
  if not is_whole { return false }
  if @route is some(known) and known.energy <= flown.energy { return false }
  @route = flown
  true
}
