import ./land { Feature }
import ./landmarks { Countryside, Landmark }
import ./place { loft }
import ./world_helpers { bare_land }

const site = Place { x: 3000, y: 0 }
const bend = Place { x: 1500, y: 1500 }
const tower = Landmark { kind: :tower, at: bend }

fn land_with_tower() -> Land {
  Land { countryside: Countryside(1), features: [Feature { id: 0, kind: :tower, at: bend }] }
}

// Flies straight to each stop in turn, and returns whether the flight was remembered.
fn travel(edit memory: Memory, land: Land, stops: [Place], is_alone: Bool = false) -> Bool {
  for stop in stops {
    while not memory.flight.place().is_within(50, stop) {
      here = memory.flight.place().point()
      next = here + (stop.point() - here).normalize_or_zero() * 90.0
      memory.fly(Place.nearest_to(next), land, is_alone)
    }
  }

  memory.finish()
}

fn knows_tower(memory: Memory) -> Bool { memory.route?.landmarks.has(tower) == true }

test "a bird keeps its first way home, and then only a cheaper one" {
  var memory = Memory(site)
  expect travel(edit memory, bare_land(), [bend, loft])
  expect not travel(edit memory, bare_land(), [Place { x: 1500, y: 2500 }, loft])
  expect travel(edit memory, bare_land(), [loft])
  expect memory.route?.energy == 330
}

test "a tie changes nothing" {
  var memory = Memory(site)
  expect travel(edit memory, bare_land(), [bend, loft])
  first = copy memory.route
  expect not travel(edit memory, bare_land(), [Place { x: 1500, y: -1500 }, loft])
  expect memory.route == first
}

test "a flight that stops short of home is forgotten, however cheap it was" {
  var memory = Memory(site)
  expect not travel(edit memory, bare_land(), [bend])
  expect memory.route is none
}

test "a bird that's carried keeps its route, however cheap the way from there was" {
  var memory = Memory(site)
  expect travel(edit memory, bare_land(), [bend, loft])
  first = copy memory.route
  memory.carry_to(each(loft, Place { x: 500, y: 0 }, Place { x: 2999, y: 0 }))
  expect not travel(edit memory, bare_land(), [loft])
  expect memory.route == first and memory.flight.track == [site]
}

test "a newcomer that's carried gets no route, unless it's put back on its release site" {
  var memory = Memory(site)
  memory.carry_to(bend)
  expect not travel(edit memory, bare_land(), [loft]) and memory.route is none

  memory.carry_to(bend)
  memory.fly(Place { x: 1500, y: 1410 }, land_with_tower(), false)
  memory.carry_to(site)
  expect travel(edit memory, bare_land(), [loft])
  expect memory.route?.energy == 330 and not knows_tower(memory)
}

test "a bird remembers a tower that has gone, but can't learn one" {
  var elder = Memory(site), newcomer = Memory(site)
  expect travel(edit elder, land_with_tower(), [bend, loft])
  expect not travel(edit elder, bare_land(), [bend, loft])
  expect travel(edit newcomer, bare_land(), [bend, loft])
  expect knows_tower(elder) and not knows_tower(newcomer)
}

test "a bird doesn't learn a tower that it passed at a distance" {
  var memory = Memory(site)
  expect travel(edit memory, land_with_tower(), [loft])
  expect not knows_tower(memory)
}

test "a route lists its landmarks once each, in the order that the bird passed them" {
  towers = [2400, 600, 1500].map(x => Feature { id: x, kind: :tower, at: Place { x, y: 0 } })
  land = Land { countryside: Countryside(1), features: towers }
  var memory = Memory(site)

  // It doubles back, and so passes the middle tower three times.
  expect travel(edit memory, land, [Place { x: 1200, y: 0 }, Place { x: 1800, y: 0 }, loft])
  landmarks = memory.route?.landmarks else panic("there should be a route")
  expect landmarks.filter(it => it.kind == :tower).map(it => it.at.x) == [2400, 1500, 600]
}
