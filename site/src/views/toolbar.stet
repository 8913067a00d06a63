// The buttons at the foot of the map. They float over it in a window, and have a strip of their own
// below it on a phone.
import icons { Icon }
import ../controls
import ../land { FeatureKind }
import ../session
import ../world { most_features }

table effect_of(kind: FeatureKind) -> Str {
  :tower => "A tower draws birds from afar, and its warm air saves them energy."
  :lake  => "Birds fly round a lake, because the air sinks over water."
  :fog   => "Fog hides landmarks, so newcomers can't learn a route that runs through it."
}

pub view Toolbar() {
  <div class="toolbar">
    if controls.hand is :thing(kind) {
      <p class="hint" role="status">"Press the map to put it down. {effect_of(kind)}"</p>
    } else if controls.hand == :bird and session.followed is some(bird) {
      <p class="hint" role="status">"Press the map to put {bird.name} down."</p>
    }
    <div class="tray" role="group" aria-label="Change the land">
      <Tool kind={:tower} name="Add a tower"><Icon name={icons.tower_control}/></Tool>
      <Tool kind={:lake} name="Add a lake"><Icon name={icons.droplet}/></Tool>
      <Tool kind={:fog} name="Add fog"><Icon name={icons.cloud_fog}/></Tool>
    </div>
    <div class="tray" role="group" aria-label="Time">
      <button
        class="ghost icon"
        aria-label="Pause"
        data-tip="Pause"
        aria-pressed={controls.is_paused}
        on.click={controls.toggle_pause()}
      >
        <Icon name={icons.pause}/>
      </button>
      for speed in controls.speeds {
        <button
          class="ghost speed"
          aria-pressed={not controls.is_paused and controls.speed == speed}
          on.click={controls.play_at(speed)}
        >
          "{speed}×"
        </button>
      }
    </div>
    <div class="tray hide-birds">
      <button
        class="ghost icon"
        aria-label="Hide the birds"
        data-tip="Hide the birds, to see their lines"
        aria-pressed={not controls.shows_birds}
        on.click={controls.toggle_birds()}
      >
        <Icon name={icons.eye_off}/>
      </button>
    </div>
  </div>
}

view Tool(kind: FeatureKind, name: Str, children: view()) {
  <button
    class="ghost"
    aria-label={name}
    aria-pressed={controls.hand == :thing(kind)}
    data-tip={effect_of(kind)}
    disabled={session.features.size >= most_features}
    on.click={controls.act(:choose_thing(kind))}
  >
    children()
    <span class="wide-only">{kind.label}</span>
  </button>
}
