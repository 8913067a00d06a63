// One pigeon, and the flocks that pigeons belong to.
import ./memory { Memory }
import ./place { Place }

// A bird flies for this many seasons, so each season replaces a fifth of the colony.
pub const lifespan = 5

// Each flock is released from its own site, and so has its own traditions.
pub table Flock | label: Str  | site: Place {
  ashby         | "Ashby"     | Place { x: -7700, y: -1300 }
  birchover     | "Birchover" | Place { x: -3900, y: -4700 }
  coldwell      | "Coldwell"  | Place { x: 5200, y: -4500 }
  dunmere       | "Dunmere"   | Place { x: 7900, y: 400 }
  elmstead      | "Elmstead"  | Place { x: 4100, y: 4600 }
  foxley        | "Foxley"    | Place { x: -5900, y: 4200 }
}

// `ring` is the number on its leg, which counts up from bird to bird.
pub data Bird { ring: Int, flock: Flock, first_season: Int, memory: Memory }

pub fn Bird.new(ring: Int, flock: Flock, first_season: Int) -> Bird {
  claim result.memory.route is none

  Bird { ring, flock, first_season, memory: Memory(flock.site) }
}

pub fn Bird.knows_the_way(self) -> Bool { @memory.route is not none }

pub fn Bird.is_too_old(self, season: Int) -> Bool { season - @first_season >= lifespan }

pub fn Bird.place(self) -> Place {
  claim @memory.flight.track.last() == result

  @memory.flight.place()
}
