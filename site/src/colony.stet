// All the pigeons, tick by tick: they're released, they fly home, and in time they retire.
import random { Rng }
import shading { Vec2 }
import ./bird { Bird, Flock, lifespan }
import ./fairness {
  flight_to_come, has_ended, is_due, is_fair_carry, is_fair_tick, is_newcomer, is_not_stranded,
  is_same_bird, route_to_come,
}
import ./flight { Flight, endurance, is_one_stroke, stroke }
import ./land { Land, is_in_sight }
import ./memory { Memory }
import ./pairs { Pairs }
import ./place { Place }
import ./steering { Whim }
import ./waters { Water, waters_of }

part phases

pub const ticks_per_season = 144

// On each tick, a basket starts an outing for every so many birds in it, or part of that many.
const waiting_birds_per_release = 24
const most_releases_per_tick = 3

// `daring` is the share of outings that try a short cut. Partners whose routes are more than
// `tolerance` meters apart separate.
pub data Temperament { daring: F64 = 0.05, tolerance: F32 = 700 }

// A bird in the air, together with its partner if it has one.
pub data Outing { lead: Size, heading: Vec2, whim: Whim }

// A bird's index in `birds` is its perch, which a newcomer takes over when it retires. Each flock
// has a basket, in which its birds wait their turn.
pub type Colony {
  pub readonly birds: List<Bird>,
  pub readonly pairs: Pairs,
  pub readonly outings: List<Outing> = [],
  pub readonly ticks: Int = 0,
  pub readonly next_ring: Int,
  pub readonly separations: Int = 0,
  pub temperament: Temperament = Temperament {},
  baskets: List<List<Size>>,
  rng: Rng,
}
  claim @pairs.partners.size == @birds.size and @baskets.size == Flock.all.size
  claim every outing in @outings { outing.lead < @birds.size }
  claim every flock, basket in @baskets {
    every perch in basket { perch < @birds.size and Int(@birds[perch].flock) == flock }
  }
  claim every bird in @birds { bird.ring < @next_ring }
  // No bird is lost, or in two places. It's in its flock's basket, or else on just one outing.
  claim every perch, bird in @birds {
    @baskets[Int(bird.flock)].has(perch) != @outings.any(outing => is_on(outing, perch, @pairs))
  }
  claim every i, ours in @outings {
    every j, theirs in @outings { i == j or not is_on(ours, theirs.lead, @pairs) }
  }
  // Each bird is released from its flock's site, and the flight of one in a basket hasn't begun.
  claim every perch, bird in @birds {
    bird.memory.site == bird.flock.site
      and if @baskets[Int(bird.flock)].has(perch) { bird.memory.flight == Flight(bird.flock.site) }
  }
  // Partners are of one flock, and have flown every stroke of this flight side by side.
  claim every perch, bird in @birds {
    if @pairs.partners[perch] is some(other) {
      @birds[other].flock == bird.flock
        and @birds[other].memory.flight.track == bird.memory.flight.track
    }
  }

spec fn is_on(outing: Outing, perch: Int, pairs: Pairs) -> Bool {
  outing.lead == perch or pairs.partners.get(perch) == some(some(outing.lead))
}

pub spec fn Colony.is_flying(self, perch: Int) -> Bool {
  @outings.any(outing => is_on(outing, perch, @pairs))
}

pub fn Colony.is_in_basket(self, perch: Size) -> Bool {
  claim result == not @is_flying(perch)

  @baskets[Int(@birds[perch].flock)].has(perch)
}

// The first birds are of every age, and none of them knows the way.
pub fn Colony.new(seed: Int, flock_size: Size) -> Colony {
  claim every bird in result.birds { bird.memory.route is none }
  claim every bird in result.birds { not bird.memory.is_displaced() }

  var birds = List<Bird>(), baskets = List<List<Size>>()
  for done, flock in Flock.all {
    invariant baskets.size == done
    invariant every perch, bird in birds {
      Int(bird.flock) < done
        and bird.ring == perch
        and baskets[Int(bird.flock)].has(perch)
        and identical(bird.memory, Memory(bird.flock.site))
    }

    first = birds.size
    baskets.push(List.filled_by(flock_size, k => first + k))
    birds.append(List.filled_by(flock_size, k => Bird(first + k, flock, 1 - k % lifespan)))
    prove every perch in first..birds.size { baskets[done][perch - first] == perch }
  }

  Colony { pairs: Pairs(birds.size), next_ring: birds.size, birds, baskets, rng: random.new(seed) }
}

// Seasons count from 1.
pub fn season_at(tick: Int) -> Int { 1 + tick / ticks_per_season }

pub fn Colony.season(self) -> Int {
  claim if @ticks >= 0 { (result - 1) * 144 <= @ticks < result * 144 }

  season_at(@ticks)
}

pub fn Colony.partner(self, perch: Size) -> Size? {
  claim @pairs.partners.get(perch) == some(result)

  @pairs.partners[perch]
}

pub fn Colony.tick(edit self, land: Land) {
  claim is_fair_tick(old self, self, land)

  // No bird comes to know a landmark that it hasn't seen for itself, whoever its partner is.
  claim every perch, was in old @birds {
    bird = @birds[perch]
    every landmark in bird.memory.flight.landmarks {
      is_in_sight(land, bird.place(), landmark)
        or (bird.ring == was.ring and was.memory.flight.landmarks.has(landmark))
    }
  }

  // Nor does it lose its way home, or take a dearer one, until it retires.
  claim every perch, was in old @birds {
    bird = @birds[perch]
    if bird.ring == was.ring and was.memory.route is some(before) {
      bird.memory.route is some(after) and after.energy <= before.energy
    }
  }

  @ticks += 1
  @bring_in_arrivals()
  @retire_oldest()
  @send_out()
  @fly_all(land)
}

// ## At the loft

fn Colony.bring_in_arrivals(edit self) {
  claim @birds.size == old @birds.size and @ticks == old @ticks and @next_ring == old @next_ring
  claim every perch, was in old @birds {
    has_rested(was, @birds[perch])
      and @is_flying(perch) == (old @is_flying(perch) and not has_ended(was.memory.flight))
  }

  for done, outing in replace(edit @outings, []) {
    spec seen = (old @outings)[..done]

    invariant @birds.size == old @birds.size and @baskets.size == old @baskets.size
    invariant identical(
      @outings,
      seen.filter(it => not is_over((old @birds)[it.lead].memory.flight)),
    )
    invariant every flock, basket in @baskets {
      every perch in basket { perch < @birds.size and Int(@birds[perch].flock) == flock }
    }

    invariant every perch, was in old @birds {
      basket = Int(was.flock)
      if is_over(was.memory.flight) and seen.any(it => is_on(it, perch, @pairs)) {
        @baskets[basket].has(perch) and has_rested(was, @birds[perch])
      } else {
        identical(@birds[perch], was)
          and @baskets[basket].has(perch) == (old @baskets)[basket].has(perch)
      }
    }

    if not is_over(@birds[outing.lead].memory.flight) {
      @outings.push(outing)
      continue
    }

    bring_in(outing.lead, edit @birds, edit @baskets)
    if @pairs.partners[outing.lead] is some(partner) {
      bring_in(partner, edit @birds, edit @baskets)
    }
  }
}

fn is_over(flight: Flight) -> Bool { flight.is_home() or flight.track.size > endurance }

fn bring_in(perch: Size, edit birds: [Bird], edit baskets: [List<Size>]) {
  birds[perch].memory.finish()
  baskets[Int(birds[perch].flock)].push(perch)
}

// A bird whose time is up retires when it's next at the loft, so none vanishes from the sky.
fn Colony.retire_oldest(edit self) {
  claim has_only_retired(old self, self)
  claim every perch, bird in @birds { @is_flying(perch) or not is_due(bird, @season()) }

  for done, flock in Flock.all {
    invariant every perch, bird in @birds {
      Int(bird.flock) >= done or @is_flying(perch) or not is_due(bird, @season())
    }

    @retire_from(flock)
  }
}

fn Colony.retire_from(edit self, flock: Flock) {
  claim has_only_retired(old self, self)
  claim every perch in @baskets[Int(flock)] { not is_due(@birds[perch], @season()) }

  season = @season()
  for done, perch in @baskets[Int(flock)] {
    invariant has_only_retired(old self, self)
    invariant every other in @baskets[Int(flock)][..done] { not is_due(@birds[other], season) }

    if not @birds[perch].is_too_old(season) { continue }
    @pairs.separate(perch)
    @birds[perch] = Bird(@next_ring, flock, season)
    @next_ring += 1
  }
}

fn Colony.send_out(edit self) {
  claim is_regrouped(old self, self)

  for flock in Flock.all { @release(flock) }
  @separate_quarrelers()
}

// A fuller basket empties faster, up to a point, which evens the birds out into a steady stream.
fn Colony.release(edit self, flock: Flock) {
  claim is_regrouped(old self, self)

  releases = @baskets[Int(flock)].size.ceil_div(waiting_birds_per_release)
  for _ in 0..min(releases, most_releases_per_tick) {
    lead = @baskets[Int(flock)].first_where(perch => not @waits_for_teacher(perch)) else return
    if @partner(lead) is none and @match_for(lead) is some(other) { @introduce(lead, other) }
    @launch(lead, flock)
  }
}

fn Colony.launch(edit self, lead: Size, flock: Flock) {
  proved require @baskets[Int(flock)].has(lead)
  claim is_regrouped(old self, self)

  partner = @partner(lead)
  @baskets[Int(flock)].retain(perch => perch != lead and perch != partner)
  heading = facing_home(flock.site)
  @outings.push(Outing { lead, heading, whim: Whim(edit @rng, @temperament.daring) })
}

fn facing_home(from: Place) -> Vec2 { (from.point() * -1).normalize_or_zero() }

// A newcomer only sets out untaught if nobody in its flock knows the way.
fn Colony.waits_for_teacher(self, perch: Size) -> Bool {
  bird = @birds[perch]
  if bird.knows_the_way() or @partner(perch) is not none { return false }
  @teacher_for(perch) is none
    and @birds.any(other => other.flock == bird.flock and other.knows_the_way())
}

// A single bird looks in its basket for a pupil or a teacher, and failing that for any company.
fn Colony.match_for(self, perch: Size) -> Size? {
  singles = @singles_beside(perch)
  best = if @birds[perch].knows_the_way() {
    singles.first_where(other => not @birds[other].knows_the_way())
  } else {
    @teacher_for(perch)
  }

  best else singles.first()
}

fn Colony.singles_beside(self, perch: Size) -> List<Size> {
  @baskets[Int(@birds[perch].flock)].filter(other => other != perch and @partner(other) is none)
}

// If no single bird can teach, a pair of old hands is parted.
fn Colony.teacher_for(self, perch: Size) -> Size? {
  @singles_beside(perch).first_where(other => @birds[other].knows_the_way())
    else @baskets[Int(@birds[perch].flock)].first_where(other => @can_be_spared(other))
}

fn Colony.can_be_spared(self, perch: Size) -> Bool {
  partner = @partner(perch) else return false
  @birds[perch].knows_the_way() and @birds[partner].knows_the_way()
}

fn Colony.introduce(edit self, a: Size, b: Size) {
  proved require @baskets.any(basket => basket.has(a) and basket.has(b))
  claim is_regrouped(old self, self) and @baskets == old @baskets

  @pairs.join(a, b)
}

// ## In the air

// Puts a bird and its partner down on a spot, to fly home from there. They keep their whim, since
// drawing a new one would change the luck of every bird that's released after them.
pub fn Colony.carry(edit self, perch: Size, spot: Place) {
  require perch < @birds.size
  claim is_fair_carry(old self, self, perch, spot)
  claim identical(@rng, old @rng) and identical(@baskets, old @baskets)

  if @is_in_basket(perch) { return }
  partner = @partner(perch)
  index = @outings.find_where(it => it.lead == perch or it.lead == partner)
    else panic("a bird that's out of its basket is on an outing")
  @outings[index].heading = facing_home(spot)
  @birds[perch].memory.carry_to(spot)
  if partner is some(other) { @birds[other].memory.carry_to(spot) }
}

fn Colony.separate_quarrelers(edit self) {
  claim is_regrouped(old self, self)

  for k in 0..@outings.size {
    outing = @outings[k]
    partner = @partner(outing.lead) else continue
    ours = @birds[outing.lead].memory.route else continue
    theirs = @birds[partner].memory.route else continue
    gap = steering.disagreement(ours, theirs, @birds[partner].place().point())
    if gap <= @temperament.tolerance { continue }

    @pairs.separate(partner)
    @outings.push(Outing { ..outing, lead: partner })
    @separations += 1
  }
}

fn Colony.fly_all(edit self, land: Land) {
  claim has_flown(old self, self, @outings, land)

  waters = waters_of(land)
  for k in 0..@outings.size {
    invariant has_flown(old self, self, (old @outings)[..k], land)

    @fly(k, land, waters)
  }
}

// Partners fly wing to wing, so they pay the same and see the same.
fn Colony.fly(edit self, index: Size, land: Land, waters: [Water]) {
  require index < @outings.size
  claim has_flown(old self, self, [(old @outings)[index]], land)

  Outing { lead, heading, whim } = @outings[index]
  flight = @birds[lead].memory.flight
  place = flight.place()
  wished = steering.wish(land, waters, flight, heading, @goal(lead, whim), whim)
  turned = steering.turn(land, place, heading, wished)
  @outings[index].heading = turned

  // A bird that has no strokes to spare makes straight for the loft, if it can see the way.
  var to = Place.nearest_to(place.point() + turned * stroke)
  if not flight.can_afford(to) and not land.is_under(:fog, place) {
    to = flight.homeward()
    @outings[index].heading = (to.point() - place.point()) / stroke
  }

  partner = @partner(lead)
  @birds[lead].memory.fly(to, land, partner is none)
  if partner is some(other) { @birds[other].memory.fly(to, land, false) }
}

// Two birds that know the way meet in the middle, and one that doesn't follows the other.
fn Colony.goal(self, lead: Size, whim: Whim) -> Vec2? {
  ours = @aim(lead, whim)
  theirs = @aim(@partner(lead) else return ours, whim) else return ours
  (ours else theirs).mix(theirs, 0.5)
}

fn Colony.aim(self, perch: Size, whim: Whim) -> Vec2? {
  bird = @birds[perch]
  steering.aim(try bird.memory.route, bird.place().point(), whim)
}
