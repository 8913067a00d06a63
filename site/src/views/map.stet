// The map: its canvas, the labels on it, and what the pointer does there.
import browser
import icons { Icon }
import shading { Vec2, vec2 }
import extra/gestures
import extra/zoomable/buttons { Buttons }
import ../bird { Flock }
import ../camera { closest_zoom }
import ../controls
import ../ghosts { Ghost }
import ../land { Feature }
import ../place { Place }
import ../session
import ./detours

// A press takes in whatever is within this many pixels.
const pixels_of_a_finger: F32 = 30

// A map that has more meters to a pixel than this has no room for a ghost's words.
const coarsest_scale_for_words: F32 = 30

// An arrow key moves a thing this many meters.
const key_step: F32 = 250

// `offset` leads from the pointer to the middle of the feature that it holds.
data Grip { id: Int, offset: Vec2 }

var grip: Grip? = none
var pointers = gestures.Pointers.new()
var is_over_feature = false

// A touch ends with a click on whatever is under the finger by then. If it has put something down,
// that could be a "Remove" button that has only just appeared.
var is_touch_spent = false

live is_placing = controls.hand != :empty

fn point_under(event: PointerEvent) -> Vec2 {
  session.camera.point_under(vec2(F32(event.x), F32(event.y)))
}

// In meters, at the present zoom.
fn reach_of_a_finger() -> F32 { session.camera.meters_per_pixel() * pixels_of_a_finger }

// Where features overlap, the one whose middle is nearest wins. Even a small one suits a finger.
fn feature_at(point: Vec2) -> Feature? {
  if controls.is_looking_back { return none }
  finger = reach_of_a_finger()
  session.features
    .filter(it => (it.at.point() - point).length() < max(F32(it.kind.radius), finger))
    .min_by(it => it.at.squared_distance(Place.nearest_to(point)))
}

fn put_down(point: Vec2) {
  match controls.hand {
    :empty => return
    :thing(kind) => session.ask(:add(kind, Place.nearest_to(point)))
    :bird => session.ask(:carry(Place.nearest_to(point)))
  }

  controls.act(:put_down)
}

fn press(event: PointerEvent) {
  if event.button != 0 { return }
  point = point_under(event)
  @is_touch_spent = @is_placing
  if @is_placing {
    put_down(point)
    return
  }

  // A press on a feature may yet be a tap on a bird, and a second finger makes it a pinch.
  @pointers.press(event)
  held = if @pointers.count() == 1 { feature_at(point) } else { none }
  @grip = held.map(feature => Grip { id: feature.id, offset: feature.at.point() - point })
}

fn move(event: PointerEvent) {
  point = point_under(event)
  @is_over_feature = feature_at(point) is not none
  motion = @pointers.move(event) else return
  if @grip is some(grip) {
    session.ask(:move(grip.id, Place.nearest_to(point + grip.offset)))
  } else {
    session.move_camera(motion)
  }
}

fn lift(event: PointerEvent) {
  @grip = none
  if @pointers.lift(event) {
    session.ask(:follow(point_under(event), reach_of_a_finger()))
  }
}

fn cancel(event: PointerEvent) {
  @grip = none
  @pointers.cancel(event)
}

fn press_key(event: KeyEvent) {
  camera = session.camera
  if event.key == "Enter" {
    if @is_placing {
      put_down(camera.center + vec2(0, -1500) / camera.zoom)
    } else {
      session.ask(:follow(camera.center, session.any_distance))
    }
  }

  motion = gestures.key(event, F64(camera.pixels.x), F64(camera.pixels.y)) else return
  event.prevent_default()
  session.move_camera(motion)
}

fn zoom_by(scale: F64) {
  middle = session.camera.pixels / 2
  session.move_camera(gestures.Motion { x: F64(middle.x), y: F64(middle.y), scale })
}

pub view MapView() {
  <div class="map">
    <canvas
      role="img"
      aria-label="A map of the countryside at dusk, where six flocks of pigeons fly home to one loft."
      tabindex="0"
      class.placing={@is_placing}
      class.grabbable={@is_over_feature}
      on.mount={await session.play(element)}
      on.pointerdown={press(event)}
      on.pointermove={move(event)}
      on.pointerup={lift(event)}
      on.pointercancel={cancel(event)}
      on.touchend={if @is_touch_spent { event.prevent_default() }}
      on.wheel.prevent={session.move_camera(gestures.wheel(event, always_zooms: true))}
      on.keydown={press_key(event)}
    ></canvas>
    if session.has_gpu == true {
      for flock in Flock.all {
        <Marker at={flock.site.point() * vec2(0.96, 1)}>
          <span class="site" class.northern={flock.site.y < 500}>{flock.label}</span>
        </Marker>
      }
    }
    if session.has_gpu == true and controls.outlook.past_season() is none {
      for ghost in session.ghosts if ghost.fate is not :straightened(_) { <Epitaph ghost={ghost}/> }
    }
    if session.has_gpu == true and not controls.is_looking_back and controls.hand != :bird {
      for feature in session.features key feature.id {
        <Marker at={feature.at.point()}><Pin feature={feature}/></Marker>
      }
    }
    <div class="zoom wide-only">
      <Buttons
        can_zoom_in={session.camera.zoom < closest_zoom}
        can_zoom_out={session.camera.zoom > 1}
        on.zoom={zoom_by(value)}
      />
    </div>
    if session.has_gpu == false { <p class="no-gpu">"This page needs WebGPU."</p> }
  </div>
}

// Hangs its children just below a point on the map.
view Marker(at: Vec2, children: view()) {
  live pixel = session.camera.pixel_of(at)

  <div class="marker" style.left="{@pixel.x.round()}px" style.top="{@pixel.y.round()}px">
    children()
  </div>
}

// Birds go round a lake, so its middle is clear. They turn for home at a tower, so its far side is.
fn clear_spot_by(feature: Feature) -> Vec2 {
  at = feature.at.point()
  if feature.kind == :tower { at + at.normalize_or_zero() * 1400 } else { at }
}

// On a map as small as a phone's, the words would be wider than the bend, so there's just a number.
// They'd hide an open line's lessons too.
view Epitaph(ghost: Ghost) {
  live is_brief =
    session.camera.meters_per_pixel() > coarsest_scale_for_words or controls.outlook is :line(_)

  <Marker at={if @is_brief { clear_spot_by(ghost.feature) } else { ghost.feature.at.point() }}>
    <span class="epitaph {detours.class_of(ghost.fate)}" class.brief={@is_brief}>
      "{ghost.followers}"
      <span class.sr-only={@is_brief}>" still bend"</span>
    </span>
  </Marker>
}

// The pointer goes through a pin's name to the canvas, so the name is a button only for the keys.
view Pin(feature: Feature) {
  live title = "{feature.kind.name} {feature.id + 1}"

  <div class="pin">
    <button class="name" aria-label="Move {@title}" on.keydown={nudge(feature, event)}>
      {feature.kind.label}
    </button>
    <button aria-label="Remove {@title}" on.click={session.ask(:remove(feature.id))}>
      <Icon name={icons.x}/>
    </button>
  </div>
}

fn nudge(feature: Feature, event: KeyEvent) {
  step = match event.key {
    "ArrowLeft" => vec2(-1, 0)
    "ArrowRight" => vec2(1, 0)
    "ArrowUp" => vec2(0, -1)
    "ArrowDown" => vec2(0, 1)
    else => return
  }

  event.prevent_default()
  session.ask(:move(feature.id, Place.nearest_to(feature.at.point() + step * key_step)))
}
