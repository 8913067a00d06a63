// The page: a map, and a notebook beside it.
import widgets/toasts { ToastList }
import widgets/tooltips { Tooltips }
import ./session
import ./views/detours { Detours }
import ./views/map { MapView }
import ./views/toolbar { Toolbar }

view Page() {
  <main class="dark">
    <div class="stage">
      <MapView/>
      <p class="season">"Season {session.season}"</p>
      <Toolbar/>
    </div>
    <aside>
      <header>
        <h1>"The Pigeons’ Inherited Detour"</h1>
        <p>
          "Each bird learns its way home from a partner. Take away a tower or a lake, and see how long they go on bending for it."
        </p>
      </header>
      <Detours/>
    </aside>
    <ToastList/>
    <Tooltips/>
  </main>
}
