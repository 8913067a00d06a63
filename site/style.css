@import "stet/look";
@palette { color: #ffd166; gray: cool }

:root {
  --font-size: 14px;
  --font-heading: "Iowan Old Style", "Palatino Linotype", Palatino, Georgia, serif;
  --dusk: #0d1422;
  --glass: rgb(13 20 34 / 0.82);
  --rule: rgb(255 255 255 / 0.12);
  --faint: #a3adc2;
  --gold: #ffd166;
  --ghostly: #9fe0ff;
  --raised: #27334f;
  --notebook-width: 22rem;
}

body { margin: 0; background: var(--dusk); }
main { position: fixed; inset: 0; display: grid; background: var(--dusk); }

/* The map */

.stage { position: relative; min-width: 0; }
.map { position: absolute; inset: 0; overflow: clip; user-select: none; }
canvas { position: absolute; width: 100%; height: 100%; touch-action: none; outline-offset: -2px; }
canvas.grabbable { cursor: grab; }
canvas.placing { cursor: crosshair; }
.zoom { position: absolute; top: 3.5rem; right: 0.5rem; }
.no-gpu { position: absolute; inset: 45% 0 auto; text-align: center; }
.season { position: absolute; top: 0.6rem; left: 0.9rem; margin: 0; font: 1.2rem var(--font-heading); pointer-events: none; }

.marker { position: absolute; translate: -50% 0.5rem; white-space: nowrap; pointer-events: none; }
.site.northern { display: block; translate: 0 -2.2rem; }
.site { font: italic 0.75rem var(--font-heading); color: #e8dcc0; text-shadow: 0 0 4px var(--dusk), 0 0 8px var(--dusk); }
.pin { display: flex; border: 1px solid var(--rule); border-radius: 1rem; background: var(--glass); }
.pin button { min-height: 24px; height: 24px; padding: 0 6px; border: 0; border-radius: 1rem; background: none; box-shadow: none; font-size: 0.8rem; pointer-events: auto; }
.pin button:hover { color: var(--gold); }
.pin .name { padding: 0 0 0 10px; pointer-events: none; }

.toolbar { position: absolute; inset: auto 0.5rem 1rem; display: flex; flex-wrap: wrap; justify-content: center; gap: 0.5rem; pointer-events: none; }
.tray { display: flex; gap: 2px; padding: 4px; border: 1px solid var(--rule); border-radius: 0.8rem; background: var(--glass); pointer-events: auto; }
:is(.tray, .carry) [aria-pressed="true"] { color: var(--dusk); background: var(--gold); }
.tray .speed { padding-inline: 0.6rem; }
.hint { flex-basis: 100%; margin: 0; text-align: center; text-shadow: 0 0 4px var(--dusk), 0 0 8px var(--dusk); }

/* Each kind of screen says where its toasts go, at the end of this file. */
.toasts { --toasts-inset: var(--toast-place); width: var(--toast-width); padding: 0; gap: 0.3rem; }
.toast { min-height: 0; padding: 0.3rem 0.2rem 0.3rem 0.7rem; gap: 0.3rem; font-size: 0.8rem; line-height: 1.25; }

/* Only a large window has room for more than the newest. */
@media (width <= 1200px), (height <= 500px) {
  .toast ~ .toast { display: none; }
}

/* The notebook */

aside { display: flex; flex-direction: column; gap: 1.2rem; padding: 1.3rem; overflow-y: auto; border-left: 1px solid var(--rule); }
aside h1 { margin: 0 0 0.5rem; font-size: 1.6rem; font-weight: normal; line-height: 1.15; }
aside p { margin: 0; color: var(--faint); }
aside h2 { margin: 0; font: 600 0.8rem var(--font-sans); letter-spacing: 0.09em; text-transform: uppercase; color: var(--faint); }
aside h3 { margin: 0; font: 1.15rem var(--font-heading); }
aside section { display: grid; gap: 0.7rem; padding-top: 1rem; border-top: 1px solid var(--rule); }
aside article { display: grid; gap: 0.25rem; }
aside article header { display: flex; align-items: baseline; justify-content: space-between; }

.remembered { --fate: var(--ghostly); }
.tradition { --fate: var(--gold); }
.straightened { --fate: #8d97ad; }
.fate { font-size: 0.85rem; color: var(--fate); }
.epitaph { padding: 2px 8px; border-radius: 1rem; font-size: 0.75rem; color: var(--fate); background: var(--glass); }
.epitaph.brief { display: block; padding: 0 2px; translate: 0 calc(-50% - 0.5rem); font-size: 0.7rem; line-height: 1.2; }
.detours svg { width: 100%; height: 1.4rem; border-radius: 3px; fill: var(--fate); fill-opacity: 0.6; background: rgb(255 255 255 / 0.04); }
aside section p { font-size: 0.88rem; }
.stops { display: flex; flex-wrap: wrap; gap: 0 0.3rem; margin: 0; padding: 0; list-style: none; font-size: 0.88rem; }
.stops li { margin: 0; }
.stops li:not(:last-child)::after { content: " ›"; color: var(--faint); }
.stops del { color: var(--ghostly); }

aside article > button { justify-self: start; margin-top: 0.2rem; }
.carry { display: flex; align-items: center; gap: 0.5rem; margin-top: 0.2rem; }
.carry button { flex: none; }
.bird article, .line { grid-template-columns: minmax(0, 1fr); outline: none; }
.line { display: grid; gap: 0.4rem; margin-top: 0.5rem; scroll-margin-top: 0.5rem; }
.line h4 { margin: 0; font: 1.05rem var(--font-heading); }
.line :is(th, td) { height: auto; padding: 0.35rem; font-size: 0.85rem; vertical-align: baseline; }
.line tr { --row-background: var(--dusk); }
.line tbody tr:hover { --row-background: #182136; }
.line tbody tr:has([aria-current="true"]) { --row-background: var(--raised); }
.swatch { display: inline-block; width: 0.6rem; height: 0.6rem; margin-right: 0.4rem; border-radius: 50%; }
.line small { display: block; font-size: 0.8rem; white-space: normal; color: var(--faint); scroll-margin-bottom: 0.5rem; }
.line .witness { color: var(--ghostly); }

aside label { row-gap: 0.1rem; font-weight: normal; }
aside label span, .ends { display: flex; justify-content: space-between; }
aside output, .ends { font-size: 0.85rem; color: var(--faint); }
aside input[type="range"] { width: 100%; min-height: 1.5rem; margin: 0; }
aside footer { display: flex; gap: 0.5rem; margin-top: auto; }
.help { width: 48rem; background: #151d30; }
.help :is(p, ul) { margin: 0.6rem 0 0; color: inherit; }
.help dl { display: grid; grid-template-columns: 1fr 1fr; column-gap: 2rem; }
.help h2 { outline: none; }

/* These are the colors of draw/flight_lines.stet, from the oldest layer to the newest. */
.spectrum { appearance: none; height: 1.5rem; background: linear-gradient(to right, #1fd1d1, #2b9dff 22%, #6a6cff 42%, #c44dff 60%, #ff4f81 77%, #ff8a4c 91%, #ffd166) center / 100% 8px no-repeat; cursor: pointer; }
.spectrum::-webkit-slider-thumb { appearance: none; width: 10px; height: 22px; border: 2px solid var(--dusk); border-radius: 5px; background: white; }
.spectrum::-moz-range-thumb { width: 6px; height: 18px; border: 2px solid var(--dusk); border-radius: 5px; background: white; }

/* Screens

   Every screen is of just one of these five kinds. It gets the rules above, and then only those in
   its own block below, and in the blocks that hold it.

   Kind                    Notebook  Toolbar         Hint               Toasts
   A wide window           beside    over the map    above the toolbar  between the northern names
   An upright window       below     over the map    above the toolbar  between the northern names
   A phone on its side     beside    in a strip      over the notebook  over the notebook
   An upright phone        below     in a strip      over the notebook  over the notebook
   A tall, upright phone   below     in a strip      below the land     beside the season
*/

/* A window is any screen that's larger than a phone. */
@media (orientation: landscape) and (height > 500px), (orientation: portrait) and (width > 600px) {
  main {
    /* With no zoom, the map shows 17.6 km by 12.4, which is camera.stet's overview. */
    --km: min(var(--map-width) / 17.6, var(--map-height) / 12.4);

    /* The middles of Birchover's name and Coldwell's are 8.7 km apart, and halfway between them is
       0.6 km east of the loft. Their inner halves take up 5rem of that gap. */
    --toast-width: min(8.7 * var(--km) - 5rem, 24rem);
    --toast-place: 0.5rem auto auto calc((var(--map-width) - var(--toast-width)) / 2 + 0.6 * var(--km));
  }

  /* A wide window, whose map has room for larger names. */
  @media (orientation: landscape) {
    main { grid-template-columns: 1fr var(--notebook-width); --map-width: calc(100vw - var(--notebook-width)); --map-height: 100vh; }
    .season { top: 1rem; left: 1.4rem; font-size: 1.7rem; }
    .site { font-size: 1rem; }
    .site.northern { translate: 0 -3.2rem; }
    .epitaph { font-size: 0.8rem; }
  }

  /* An upright window. */
  @media (orientation: portrait) {
    main { grid-template: 58% 42% / 100%; --map-width: 100vw; --map-height: 58vh; }
    aside { border-left: 0; border-top: 1px solid var(--rule); }
    .pin .name:not(:focus) { width: 0; padding: 0; overflow: hidden; }
  }
}

/* A phone's map has no room to spare, so the toolbar has a strip below it, and the hint hangs from that. */
@media (orientation: landscape) and (height <= 500px), (orientation: portrait) and (width <= 600px) {
  main { --button: 44px; --strip-margin: 4px; --strip: calc(var(--button) + var(--strip-margin)); }
  .stage { container-type: inline-size; }
  .map { bottom: var(--strip); }
  .toolbar { inset: auto 0 0; height: var(--strip); align-items: center; justify-content: space-evenly; gap: 0; }
  .tray { gap: 0; padding: 0; border: 0; }
  .tray button { width: var(--button); height: var(--button); padding: 0; }
  .tray .wide-only { display: none; }
  .hint {
    position: absolute;
    inset: var(--hint-place);
    width: var(--hint-width, auto);
    padding: 0.4rem 0.7rem;
    font-size: 0.8rem;
    line-height: 1.25;
    background: var(--hint-background, var(--raised));
  }

  /* All eight buttons need 352px. In a narrower strip, "Hide the birds" goes in the map's empty corner. */
  @container (width <= 351px) {
    .hide-birds { position: absolute; right: 2px; bottom: 100%; }
  }

  /* A phone on its side. Its notebook gives way, if need be, so that the strip holds seven buttons. */
  @media (orientation: landscape) {
    main {
      --notebook: min(var(--notebook-width), 100vw - (7 * var(--button) + var(--strip-margin)));
      grid-template-columns: 1fr var(--notebook);
      --hint-place: auto auto 0 100%;
      --hint-width: var(--notebook);
      --toast-place: 0.5rem 0.5rem auto auto;
      --toast-width: calc(var(--notebook) - 1rem);
    }

    /* In their usual corner, the zoom buttons would hide Coldwell's name. */
    .zoom { right: calc(50% - 4.5rem); }
  }

  /* An upright phone. Its map is about square, with the strip below it, within these shares of the height. */
  @media (orientation: portrait) {
    main {
      grid-template: clamp(58%, 100vw + 4rem, 66%) minmax(0, 1fr) / 100%;
      --hint-place: 100% 0 auto;
      --toast-place: auto 0.5rem 0.5rem auto;
      --toast-width: calc(100vw - 1rem);
    }

    aside { border-left: 0; border-top: 1px solid var(--rule); }
    .pin .name:not(:focus) { width: 0; padding: 0; overflow: hidden; }

    /* A tall one has room on the map: for the hint below the land, and for three lines of news beside
       the season, which takes 8rem. The ratios are the sizes of the two smallest screens that count. */
    @media (width >= 360px) and (aspect-ratio <= 360 / 640), (width >= 390px) and (aspect-ratio <= 390 / 660) {
      main {
        --hint-place: auto 0 100%;
        --hint-background: none;
        --toast-place: 0.2rem 0.3rem auto auto;
        --toast-width: calc(100vw - 8rem);
      }

      .toast { margin: 0; padding-block: 0.2rem; }
    }
  }
}
