// What the viewer is told about the bird that they're following.
import ./bird { Bird, Flock, lifespan }
import ./land { Land }
import ./landmarks { Landmark }
import ./world { World }

const names: List<Text> = [
  "Alder", "Bramble", "Cinder", "Dapple", "Ember", "Fennel", "Gossamer", "Hazel", "Ivy", "Juniper",
  "Kipper", "Linnet", "Mabel", "Nutmeg", "Olive", "Pewter", "Quill", "Rowan", "Sorrel", "Thistle",
  "Umber", "Vesper", "Willow", "Yarrow", "Acorn", "Barley", "Clover", "Damson", "Elder",
]

pub fn name_of(ring: Int) -> Text { "{names[ring.floor_mod(names.size)]} {ring}" }

// A landmark that a bird remembers. It `is_gone` if it has been moved, removed or flooded since.
pub data Stop { landmark: Landmark, is_gone: Bool }

// The route that a bird remembers, and the `energy` that it cost.
pub data Route { stops: List<Stop>, energy: Int }

// `age` counts seasons from 1. It `is_displaced` from when it's carried until that flight ends.
pub data Profile {
  name: Text,
  flock: Flock,
  age: Int,
  generation: Int,
  teacher: Text?,
  partner: Text?,
  has_partners_route: Bool,
  route: Route?,
  is_in_basket: Bool,
  is_displaced: Bool,
}

pub fn Profile.of(world: World, perch: Size) -> Profile {
  colony = world.colony
  bird = colony.birds[perch]
  line = world.line_of(perch)
  Profile {
    name: name_of(bird.ring),
    flock: bird.flock,
    age: min(colony.season() - bird.first_season + 1, lifespan),
    generation: line?.generation() else 1,
    teacher: line?.lessons.first().map(lesson => name_of(lesson.teacher)),
    partner: colony.partner(perch).map(other => name_of(colony.birds[other].ring)),
    has_partners_route: colony.partner(perch) is some(other)
      and colony.birds[other].knows_the_way(),
    route: Route.of(bird, world.land),
    is_in_basket: colony.is_in_basket(perch),
    is_displaced: bird.memory.is_displaced(),
  }
}

fn Route.of(bird: Bird, land: Land) -> Route? {
  flight = try bird.memory.route
  stops = flight.landmarks.map(landmark => Stop { landmark, is_gone: is_gone(land, landmark) })
  Route { stops, energy: flight.energy }
}

fn is_gone(land: Land, landmark: Landmark) -> Bool {
  if landmark.kind != :tower { return land.is_under(:lake, landmark.at) }
  not land.features.any(feature => feature.kind == :tower and feature.at == landmark.at)
}
