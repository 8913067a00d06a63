// The whole world, and the clock that moves it. Nothing here needs a GPU.
import shading { Vec2 }
import ./bird { Bird }
import ./colony { Colony, Temperament, ticks_per_season }
import ./fairness { can_get_home, is_fair_carry, is_fair_tick }
import ./haunting { Haunting }
import ./history { History }
import ./land { Feature, FeatureKind, Land, on_the_map }
import ./landmarks { Countryside }
import ./lineage { Line, Lineage, is_true_record }
import ./memory { Memory }
import ./nature { Nature }
import ./place { Place }

pub const flock_size = 400
pub const ticks_per_second: F32 = 12

// Every bird looks at every feature on each stroke, so this keeps the page quick.
pub const most_features = 16

// `between_ticks` runs from 0.0 to 1.0, and lets birds be drawn partway through a stroke. While the
// world `is_restless`, its land changes by itself.
pub type World {
  pub readonly land: Land,
  pub readonly colony: Colony,
  pub readonly history: History = History(),
  pub readonly haunting: Haunting = Haunting(),
  pub readonly between_ticks: F32 = 0,
  pub is_restless: Bool = false,
  lineage: Lineage,
  nature: Nature,
  news: List<Text> = [],
  next_feature_id: Int = first_features.size,
}
  claim @land.features.size <= 16
  // Whoever puts or moves a thing, the viewer can still reach it.
  claim every feature in @land.features {
    feature.at.x.abs() <= 8400 and feature.at.y.abs() <= 5400
  }
  claim every feature in @land.features { feature.id < @next_feature_id }
  claim every id in @nature.wild { id < @next_feature_id }
  // A feature that the viewer has taken over is never handed back to nature.
  claim every method {
    @next_feature_id >= old @next_feature_id
      and every id in @nature.wild { (old @nature.wild).has(id) or id >= old @next_feature_id }
  }
  // Nothing but time and carrying changes a bird or its partner.
  claim every method except [pass_time, tick, carry] {
    identical(@colony.birds, old @colony.birds) and identical(@colony.pairs, old @colony.pairs)
  }
  // Until a bird is carried, each flight begins at its release site, and so can become a route.
  claim every method except [carry] {
    every perch, bird in @colony.birds {
      if bird.memory.is_displaced() { (old @colony.birds)[perch].memory.is_displaced() }
    }
  }
  // Only time writes a line.
  claim every method except [pass_time, tick] { identical(@lineage, old @lineage) }
  claim @lineage.lines.size == @colony.birds.size

const first_features: List<Feature> = [
  Feature { id: 0, kind: :tower, at: Place { x: -4500, y: 700 } },
  Feature { id: 1, kind: :lake, at: Place { x: 2700, y: -2700 } },
  Feature { id: 2, kind: :tower, at: Place { x: 1200, y: 3500 } },
  Feature { id: 3, kind: :fog, at: Place { x: -1200, y: -3400 } },
  Feature { id: 4, kind: :lake, at: Place { x: 4300, y: 500 } },
]

pub fn World.new(seed: Int, birds_per_flock: Size = flock_size) -> World {
  claim every bird in result.colony.birds { not bird.memory.is_displaced() }

  colony = Colony(seed, birds_per_flock)
  World {
    land: Land { countryside: Countryside(seed), features: first_features },
    lineage: Lineage(colony),
    colony,
    nature: Nature(seed, first_features),
  }
}

// Time leaves alone what the viewer has placed, and all of the land unless the world is restless.
spec fn spares_the_viewer(before: World, after: World) -> Bool {
  after.is_restless == before.is_restless
    and (before.is_restless or after.land == before.land)
    and every feature in before.land.features {
      before.nature.wild.has(feature.id) or after.land.features.has(feature)
    }
}

pub fn World.pass_time(edit self, seconds: F32) {
  claim spares_the_viewer(old self, self)
  claim never uses Colony.tick except [World.tick]
  claim never uses Lineage.note_arrivals except [World.tick]
  claim never uses Memory.carry_to

  @between_ticks += seconds * ticks_per_second
  while @between_ticks >= 1 {
    @tick()
    @between_ticks -= 1
  }
}

pub fn World.tick(edit self) {
  claim spares_the_viewer(old self, self)

  // The birds fly over the land as it stands, and nothing else, such as a ghost, has a say.
  claim is_fair_tick(old @colony, @colony, old @land)
  claim Colony.tick.calls.size == 1
  claim before Colony.tick(colony, shown) {
    identical(colony, old @colony) and identical(shown, old @land)
  }

  claim every Colony.tick(colony, _) returned _ { identical(colony, @colony) }
  claim is_true_record(old @lineage, @lineage, old @colony, @colony)

  @lineage.note_arrivals(@colony)
  @colony.tick(@land)
  @history.record(@colony, @land)
  @haunting.watch(@land, @colony)
  if @is_restless { @let_nature_act() }
}

fn World.let_nature_act(edit self) {
  @nature.blow(edit @land.features, @colony.ticks)
  change = @nature.change_at(@colony.ticks, @land.features, @haunting.ghosts) else return
  match change {
    :vanishes(feature) => @remove(feature.id)
    :appears(kind, at) => @nature.adopt(@add(kind, at) else return)
  }

  @news.push(change.news(@haunting.ghosts))
}

// Returns what has happened since this was last called.
pub fn World.take_news(edit self) -> List<Text> { replace(edit @news, []) }

// The season, with a fraction for how much of it has passed.
pub fn World.now(self) -> F32 {
  1 + (F32(@colony.ticks) + @between_ticks) / F32(ticks_per_season)
}

// Where a bird is drawn, which is partway through its latest stroke.
pub fn World.position_of(self, bird: Bird) -> Vec2 {
  track = bird.memory.flight.track
  track[max(track.size - 2, 0)].point().mix(bird.place().point(), @between_ticks)
}

// What stood on the land as a past season ended, or else what stands there now.
pub fn World.features_in(self, season: Int) -> List<Feature> {
  if season < @colony.season() and @history.layer_of(season) is some(layer) {
    return layer.features
  }

  @land.features
}

pub fn World.line_of(self, perch: Size) -> read Line? { @lineage.line_of(perch, @colony) }

pub fn World.set_temperament(edit self, temperament: Temperament) {
  @colony.temperament = temperament
}

// Carries a bird and its partner, unless it's in its basket.
pub fn World.carry(edit self, perch: Size, to: Place) {
  require perch < @colony.birds.size
  spec spot = Place { x: to.x.clamp(-8400, 8400), y: to.y.clamp(-5400, 5400) }
  claim is_fair_carry(old @colony, @colony, perch, spot)
  claim identical(self, World { ..old self, colony: @colony })

  // Wherever it's put down, it can reach the loft, and only fog can change that (is_fair_tick).
  claim every other, bird in @colony.birds {
    identical(bird, (old @colony.birds)[other]) or can_get_home(bird.memory.flight)
  }

  @colony.carry(perch, on_the_map(to))
}

// ## Changing the land

// Returns the new feature's id, or none if the map is full.
pub fn World.add(edit self, kind: FeatureKind, at: Place) -> ignorable Int? {
  claim (result is none) == (old @land.features.size == 16)
  claim @nature.wild == old @nature.wild and @land.features.starts_with(old @land.features)
  claim if result is some(id) {
    @land.features.last()?.id == id and id == old @next_feature_id and not @nature.wild.has(id)
  }

  if @land.features.size >= most_features { return none }
  id = @next_feature_id
  @next_feature_id += 1
  @land.features.push(Feature { id, kind, at: on_the_map(at) })
  id
}

pub fn World.move(edit self, id: Int, to: Place) {
  claim not @nature.wild.has(id)

  @nature.give_up(id)
  for edit feature in @land.features {
    if feature.id == id { feature.at = on_the_map(to) }
  }

  @haunting.notice_changes(@land, @colony)
}

pub fn World.remove(edit self, id: Int) {
  @nature.give_up(id)
  @land.features.retain(feature => feature.id != id)
  @haunting.notice_changes(@land, @colony)
}
