// Runs the world while the page is open, and draws it on each frame. The world is too large and
// busy to keep in a var, so the views leave requests for it, and read the little that it publishes.
import browser
import gpu
import graphics
import shading { Vec2, modulo, smoothstep, vec2 }
import extra/gestures { Motion }
import widgets/toasts
import ./bird { Flock }
import ./camera { Camera }
import ./controls
import ./draw/flight_lines { FlightLines }
import ./draw/pigeons
import ./draw/scene { Viewing }
import ./ghosts { Ghost }
import ./land { Feature, FeatureKind }
import ./place { Place }
import ./profile { Profile }
import ./tracing { Trace }
import ./world { World }

pub var has_gpu: Bool? = none
pub var camera = Camera {}
pub var features: List<Feature> = []
pub var ghosts: List<Ghost> = []
pub var followed: Profile? = none
pub var separations = 0
pub var season = 1
pub var first_kept_season = 1

// As the reach of a request to follow, this many meters takes in the whole map.
pub const any_distance: F32 = 20_000

pub type Request =
  | add(FeatureKind, Place)
  | move(id: Int, to: Place)
  | remove(id: Int)
  | follow(near: Vec2, reach: F32)
  | stop_following
  | carry(to: Place)
  | trace_line
  | trace_follower(ghost_id: Int)
  | start_again(seed: Int)

// When the bird that's followed retires, the newcomer on its perch is followed in turn.
var followed_perch: Size? = none
var requests: List<Request> = []

// The GPU's copies of the flight lines are no use once it has been lost, or the world is new.
var are_flight_lines_stale = false

pub fn move_camera(motion: Motion) {
  (pixel, shift) = (vec2(F32(motion.x), F32(motion.y)), vec2(F32(motion.dx), F32(motion.dy)))
  @camera.adjust(pixel, shift, F32(motion.scale))
}

pub fn ask(request: Request) { @requests.push(request) }

// Follows a bird that has just set out, so that its whole flight can be watched.
pub fn follow_any() {
  ask(:follow(Flock.all[Random.below(Flock.all.size)].site.point(), any_distance))
}

pub fn start_again() {
  controls.play_at(1)
  controls.act(:call_off)
  ask(:start_again(Random.below(1_000_000)))
}

// A browser may take its GPU away, as after a long sleep, and then have none for a while.
task find_gpu {
  loop {
    @has_gpu = await gpu.start()
    if @has_gpu == true {
      await gpu.lost()
      (@has_gpu, @are_flight_lines_stale) = (none, true)
    }

    await sleep(2s)
  }
}

// The world is kept on the CPU, so it outlasts a lost GPU, and waits for the next.
pub fn play(canvas: HTMLCanvasElement) {
  var world = World(1), flight_lines = FlightLines(), seconds: F32 = 0
  var last_frame = await Window.next_frame()
  loop {
    now = await Window.next_frame()

    // A hidden tab gets no frames, so the gap is limited.
    elapsed = F32(min(now - last_frame, 100.0) / 1000.0)
    last_frame = now
    if @has_gpu != true { continue }

    advance(edit world, elapsed)
    if replace(edit @are_flight_lines_stale, false) { flight_lines = FlightLines() }
    flight_lines.update(world.history)

    // An F32 would grow too coarse to animate by if the page were left open for a day.
    seconds = modulo(seconds + elapsed, 3600)
    draw(canvas, world, flight_lines, seconds)
  }
}

fn advance(edit world: World, elapsed: F32) {
  for request in replace(edit @requests, []) { grant(edit world, request) }
  world.set_temperament(controls.temperament)
  world.is_restless = controls.is_restless
  world.pass_time(elapsed * controls.pace * opening_rush(world))
  publish(world)
  for news in world.take_news() { toasts.show(news) }
}

fn draw(canvas: HTMLCanvasElement, world: World, flight_lines: FlightLines, seconds: F32) {
  @camera.pixels = vec2(F32(canvas.client_width), F32(canvas.client_height))
  graphics.resize_to_display(canvas)
  scene.draw(canvas, world, flight_lines, Viewing {
    camera: @camera,
    seconds,
    shows_birds: controls.shows_birds,
    outlook: controls.outlook,
    followed: @followed_perch,
  })
}

// The first seasons rush by, so that there are soon routes to play with.
fn opening_rush(world: World) -> F32 {
  1 + smoothstep(4, 1.5, world.now()) * 9 / max(controls.pace, 1)
}

fn grant(edit world: World, request: Request) {
  match request {
    :add(kind, at) => if world.add(kind, at) is none {
      toasts.show("The map is full. Remove something first.")
    }
    :move(id, to) => world.move(id, to)
    :remove(id) => world.remove(id)
    // A stray press on the map mustn't change whose line is open, or who's being carried.
    :follow(point, reach) => if controls.outlook is not :line(_) and controls.hand != :bird {
      flying = pigeons.in_the_air(world, @followed_perch)
      @followed_perch = pigeons.bird_near(flying, @camera.zoom, point, reach)
    }
    :stop_following => {
      @followed_perch = none
      controls.act(:call_off)
    }
    :carry(to) => world.carry(@followed_perch else return, to)
    :trace_line => open_line(world, @followed_perch else return)
    :trace_follower(id) => {
      ghost = world.haunting.ghosts.first_where(it => it.id == id) else return
      match ghost.newest_follower(world.colony) {
        some(perch) => open_line(world, perch)
        none => toasts.show("No bird with a route of its own bends for {ghost.title()}.")
      }
    }
    :start_again(seed) =>
      (world, @followed_perch, @are_flight_lines_stale) = (World(seed), none, true)
  }
}

// The world stands still while a line is open, so it's only traced once.
fn open_line(world: World, perch: Size) {
  traced = Trace.of(world, perch) else return
  @followed_perch = perch
  controls.act(:open_line(traced))
  Window.focus("line")
  Window.scroll_to("line")
}

fn publish(world: World) {
  @features = world.land.features
  @ghosts = world.haunting.ghosts
  @followed = @followed_perch.map(perch => Profile.of(world, perch))
  @separations = world.colony.separations
  @season = world.colony.season()
  @first_kept_season = world.history.layers[0].season
}
