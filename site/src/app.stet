// The page: a map, and a notebook beside it.
import widgets/dialog { ConfirmDialog }
import widgets/toasts { ToastList }
import widgets/tooltips { Tooltips }
import ./controls
import ./session
import ./views/bird_card { BirdCard }
import ./views/detours { Detours }
import ./views/help { Help }
import ./views/map { MapView }
import ./views/settings { Character, Layers, Restlessness }
import ./views/toolbar { Toolbar }

// A world takes many minutes to grow, so nothing on the page asks for a new one without a yes.
claim before session.ask(request) {
  request is not :start_again(_) or dialog.confirm returned true
}

action offer_new_countryside() {
  skip if running

  is_agreed = await dialog.confirm(
    "Start again in a new countryside?",
    detail: "The birds, the things that you’ve placed and the bends will all be lost.",
    accept: "Start again",
    decline: "Keep this one",
    is_destructive: true,
  )

  if is_agreed { session.start_again() }
}

view Page() {
  <main class="dark" on.keydown={help.press_key(event)}>
    <div class="stage">
      <MapView/>
      <p class="season">"Season {controls.outlook.past_season() else session.season}"</p>
      <Toolbar/>
    </div>
    <aside>
      <header>
        <h1>"The Pigeons’ Inherited Detour"</h1>
        <p>
          "Each bird learns its way home from a partner. Take away a tower or a lake, and see how long they go on bending for it."
        </p>
      </header>
      <Layers/>
      <BirdCard/>
      <Detours/>
      <Character/>
      <Restlessness/>
      <footer>
        <button on.click={help.open()}>"How it works"</button>
        <button on.click={offer_new_countryside()}>"New countryside"</button>
      </footer>
    </aside>
    <Help/>
    <ConfirmDialog/>
    <ToastList/>
    <Tooltips/>
  </main>
}
