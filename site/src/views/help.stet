// The keyboard's shortcuts, and the sheet that explains them and the world.
import widgets/dialog { Dialog }
import widgets/shortcuts { Command, Listener, Sheet }
import ../controls
import ../land { FeatureKind }

type Action = pause | hide_birds | choose(FeatureKind) | explain

const commands: List<Command<Action>> = [
  Command { id: :choose(:tower), label: "Add a tower", keys: "t" },
  Command { id: :choose(:lake), label: "Add a lake", keys: "l" },
  Command { id: :choose(:fog), label: "Add fog", keys: "f" },
  Command { id: :pause, label: "Pause", keys: "p" },
  Command { id: :hide_birds, label: "Hide the birds", keys: "b" },
  Command { id: :explain, label: "How it works", keys: "?" },
]

var listener = Listener()
var is_open = false

pub fn open() { @is_open = true }

pub fn press_key(event: KeyEvent) {
  if event.key == "Escape" { controls.act(:call_off) }

  match @listener.press(event, commands) else return {
    :pause => controls.toggle_pause()
    :hide_birds => controls.toggle_birds()
    :choose(kind) => controls.act(:choose_thing(kind))
    :explain => open()
  }
}

pub view Help() {
  if @is_open {
    <Dialog class="help" aria-label="How it works" on.close={@is_open = false}>
      <h2 tabindex="-1" autofocus>"How it works"</h2>
      <p>
        "Six flocks are released again and again, and fly home in pairs. A bird remembers its way as a list of landmarks that it has seen for itself, and gives that up only for a way that it has flown for less energy. Partners meet in the middle if their routes are close, and split if they aren’t."
      </p>
      <p>
        "Each season, the oldest fifth retire. A newcomer follows its partner, and learns the oaks and barns along the way. So when a tower falls, the old birds still fly to where it stood, and the young ones learn the bend without ever seeing its cause."
      </p>
      <p>
        "A bird’s teacher is the partner that knew the way on the flight that gave it its first route. Its line is that teacher, then that one’s teacher, and so on to a founder, which found its own way. Trace a line to see the route that each one taught, and which was the last to know a tower or a lake that has gone. A bird may also have picked up a bend from a later partner, which its line doesn’t show."
      </p>
      <p>
        "To test what a bird knows, press “Carry it” while it’s in the air, and then the map. It’s put down there with its partner, and flies home by what it remembers. It doesn’t learn that way, since a route has to run from its flock’s release site."
      </p>
      <h3>"Things to try"</h3>
      <ul>
        <li>"Put a tower beside a route, wait a few seasons, and take it away."</li>
        <li>"Trace a follower of a tradition, and choose its oldest lesson."</li>
        <li>"Carry a follower off its route, and see whether it still bends."</li>
        <li>"Drag a lake bit by bit, to push a flock out of its way."</li>
        <li>"Lay fog on the birds’ routes by a tradition, so that it can’t be passed on."</li>
        <li>"Turn daring down to nothing, and see what lasts."</li>
      </ul>
      <h3>"Keys"</h3>
      <Sheet commands={commands}/>
      <p>
        "With the focus on the map, the arrows slide it, and Enter puts a thing or a carried bird down, or else follows the bird that’s nearest the middle. On a thing’s name, the arrows move it. Escape closes a bird’s line, or calls off carrying it."
      </p>
      <footer><button on.click={@is_open = false}>"Close"</button></footer>
    </Dialog>
  }
}
