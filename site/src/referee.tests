// Helpers for the tests that judge what a tick did to the birds.
import ./bird { Flock }
import ./colony { Colony }
import ./flight { Flight }
import ./place { Place }

// All that there is to a bird. Unlike a Bird, it can be copied and compared.
pub data Life {
  ring: Int,
  flock: Flock,
  first_season: Int,
  teacher: Int?,
  generation: Int,
  site: Place,
  route: Flight?,
  flight: Flight,
}

pub fn lives_in(colony: Colony) -> List<Life> {
  colony.birds.map(bird => Life {
    ring: bird.ring,
    flock: bird.flock,
    first_season: bird.first_season,
    teacher: bird.teacher,
    generation: bird.generation,
    site: bird.memory.site,
    route: bird.memory.route,
    flight: bird.memory.flight,
  })
}
