// The page: a map, and a notebook beside it.
import widgets/toasts { ToastList }
import widgets/tooltips { Tooltips }
import ./controls
import ./session
import ./views/bird_card { BirdCard }
import ./views/detours { Detours }
import ./views/help { Help }
import ./views/map { MapView }
import ./views/settings { Character, Layers, Restlessness }
import ./views/toolbar { Toolbar }

view Page() {
  <main class="dark" on.keydown={help.press_key(event)}>
    <div class="stage">
      <MapView/>
      <p class="season">"Season {controls.past_season else session.season}"</p>
      <Toolbar/>
    </div>
    <aside>
      <header>
        <h1>"The Pigeons’ Inherited Detour"</h1>
        <p>
          "Each bird learns its way home from a partner. Take away a tower or a lake, and see how long they go on bending for it."
        </p>
      </header>
      <Layers/>
      <BirdCard/>
      <Detours/>
      <Character/>
      <Restlessness/>
      <footer>
        <button on.click={help.open()}>"How it works"</button>
        <button on.click={session.start_again()}>"New countryside"</button>
      </footer>
    </aside>
    <Help/>
    <ToastList/>
    <Tooltips/>
  </main>
}
