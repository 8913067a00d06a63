// The page.
import browser
import ./session

view Page() {
  <main>
    <canvas
      role="img"
      aria-label="A map of the countryside at dusk, where six flocks of pigeons fly home to one loft."
      on.mount={await session.play(element)}
    ></canvas>
    if session.has_gpu == false { <p>"This page needs WebGPU."</p> }
  </main>
}
