@import "stet/look";

@palette { color: #2f6690; gray: warm }

:root {
  --page: light-dark(#f8f3e8, #191815);
  --paper: light-dark(#fffdf8, #22211d);
  --ink: light-dark(#26221c, #f1eadb);
  --faint-ink: light-dark(#675f52, #b0a895);
  --rule: light-dark(#ddd3bf, #3f3c34);
  --sleeve: light-dark(#7fb0d4, #4f86b0);
  --sleeve-ink: light-dark(#22587f, #9cc8ea);
  --body: light-dark(#e6c079, #b08d45);
  --good: light-dark(#1a7048, #6fd6a0);
  --bad: light-dark(#c0281c, #ff8a7a);
  --altered: light-dark(#7a2bb8, #d7a8ff);
  --handle: #ffd166;
  --serif: "Iowan Old Style", "Palatino Linotype", Palatino, Charter, Georgia, "Liberation Serif", serif;
  --font-heading: var(--serif);
}

html { background: var(--page) }
body { background: var(--page); color: var(--ink) }

main { max-width: 84rem; margin-inline: auto; padding-inline: clamp(1rem, 4vw, 3rem) }

/* A chapter has its words and controls on the left, and its picture on the right. */

.chapter {
  display: grid;
  grid-template: "prose figure" auto "panel figure" 1fr / minmax(22rem, 4fr) minmax(0, 7fr);
  gap: 1.5rem clamp(2rem, 4vw, 4rem);
  padding-block: clamp(2.5rem, 6vw, 4.5rem);
}

.chapter + .chapter { border-top: 2px dashed var(--rule) }
.chapter > .prose { grid-area: prose }
.chapter > figure { grid-area: figure; align-self: start; position: relative }
.chapter > .panel { grid-area: panel }
.chapter > figure, .panel { display: flex; flex-direction: column; gap: 1rem; margin: 0; min-width: 0 }

@media (max-width: 56rem) {
  .chapter { grid-template: "prose" "figure" "panel" / minmax(0, 1fr); gap: 1.25rem }
}

.prose { font: 1.15rem/1.5 var(--serif); max-width: 38rem }
.prose p { margin: 0.9rem 0 0 }
.prose h1, .prose h2 { margin: 0.5rem 0 0; font-weight: 500; letter-spacing: -0.02em }
.prose h1 { font-size: clamp(2.6rem, 4.8vw, 4.2rem); line-height: 1 }
.prose h1 em { color: var(--sleeve-ink) }
.prose h2 { font-size: clamp(1.9rem, 3vw, 2.5rem); line-height: 1.1 }
.prose .lead { font-size: 1.35rem; line-height: 1.35; margin-top: 1.25rem }

.prose .kicker {
  margin: 0;
  color: var(--faint-ink);
  font: 600 0.75rem var(--font-sans);
  letter-spacing: 0.12em;
  text-transform: uppercase;
}

.aside { margin: 0; color: var(--faint-ink); font-size: 0.92rem; line-height: 1.5 }
:where(.aside) strong { color: var(--ink) }
.toolbar { display: flex; flex-wrap: wrap; gap: 0.5rem; align-items: center; justify-content: space-between }

.choice { display: flex; flex-wrap: wrap; gap: 0.4rem 1rem; align-items: center; justify-content: space-between }
.choice > span { font-size: 0.92rem; font-weight: 600 }
.verdict { flex: 1; margin: 0; font: italic 1.15rem/1.3 var(--serif) }
.good { color: var(--good) }
.bad, .caveat { color: var(--bad) }

/* A row of large numbers, each with a word under it. */

.tally { display: flex; gap: 0 2.4rem; margin: 0; padding-top: 1rem; border-top: 1px solid var(--rule) }
.tally div { position: relative; display: flex; flex-direction: column-reverse; justify-content: start }
.tally dd { margin: 0; font: 2.3rem/1.1 var(--serif); font-variant-numeric: lining-nums tabular-nums }
.tally dt { color: var(--faint-ink); font-size: 0.8rem; white-space: nowrap }
.tally div::before { position: absolute; top: 0.2rem; left: -1.8rem; color: var(--faint-ink); font: 1.7rem var(--serif) }
.tally .minus::before { content: "−" }
.tally .equals::before { content: "=" }
.tally .apart { margin-left: auto }

/* Pictures of fabric. Lines keep their width in pixels, however far a picture is zoomed. */

.stage, .loupe { --yarn: var(--sleeve) }
.stage { --dot: 0.95rem; position: relative; user-select: none }

.stage svg {
  display: block;
  width: 100%;
  border-radius: 0.6rem;
  background: var(--paper);
  box-shadow: 0 0 0 1px var(--rule), 0 0.5rem 1.5rem -0.75rem rgb(60 40 0 / 0.25);
}

polygon, polyline { vector-effect: non-scaling-stroke; stroke-linejoin: round; stroke-linecap: round }
.paper-cell { fill: none; stroke: var(--rule); stroke-width: 0.3 }
.yarn-shadow { fill: color-mix(in oklab, var(--yarn), black 40%) }
.yarn-legs { fill: var(--yarn); stroke: color-mix(in oklab, var(--yarn), black 20%); stroke-width: 0.5 }
.fabric { stroke: color-mix(in oklab, var(--yarn), black 32%); stroke-width: 1 }
.furrow { fill: color-mix(in oklab, var(--yarn), black 45%) }
.rib { stroke: color-mix(in oklab, var(--yarn), black 45%); stroke-width: 1.5 }
.drawn { fill: none; stroke: var(--ink); stroke-width: 2 }
.drawn.dashed { stroke-width: 1.5; stroke-dasharray: 5 5 }

.tag { position: absolute; translate: -50% 50%; font-size: 0.8rem; line-height: 1; white-space: nowrap; pointer-events: none }

.tag.letter {
  display: grid;
  place-items: center;
  width: 1.2rem;
  height: 1.2rem;
  border-radius: 0.25rem;
  background: var(--paper);
  font-size: 0.72rem;
  font-weight: 700;
}

/* A handle is larger than its dot, so that it's easy to catch. Where handles overlap, a dot wins. */
.handle {
  position: absolute;
  margin: -0.95rem;
  display: grid;
  place-items: center;
  width: 1.9rem;
  height: 1.9rem;
  min-height: 0;
  border-radius: 50%;
  cursor: grab;
  touch-action: none;
}

.handle::before {
  content: "";
  z-index: 1;
  width: var(--dot);
  height: var(--dot);
  border: 2px solid var(--ink);
  border-radius: 50%;
  background: var(--handle);
  box-shadow: 0 1px 3px rgb(0 0 0 / 0.35);
  transition: scale 0.12s;
}

.handle:hover::before, .handle.held::before { scale: 1.3 }
.stage:has(.held), .handle.held { cursor: grabbing }

.loupe { position: absolute; top: 0.9rem; left: 0.9rem; width: 25%; pointer-events: none }

.loupe svg {
  display: block;
  border-radius: 50%;
  background: var(--paper);
  box-shadow: 0 0 0 3px var(--ink), 0 0.5rem 1rem rgb(0 0 0 / 0.25);
}

.loupe-corner { fill: var(--handle); stroke: var(--ink); stroke-width: 0.4 }

/* The marks, in every chapter's pictures. drawing/marks.stet draws them. */

.unknittable, .nearest { fill: none; stroke-width: 4 }
.casing { fill: none; stroke: var(--paper); stroke-width: 8 }
.unknittable { stroke: light-dark(#dc2f1f, #ff6f5c) }
.nearest { stroke: light-dark(#0c8a4c, #5fe39c); stroke-dasharray: 6 7 }
.from-sample { fill: none; stroke: light-dark(#14309c, #8fd0ff); stroke-width: 8 }
.hollow { fill: none; stroke: var(--paper); stroke-width: 4 }
.mark-key { display: block }

/* The exercise */

.pair { display: grid; grid-template-columns: repeat(2, minmax(0, 1fr)); gap: clamp(0.6rem, 2vw, 1.5rem) }
.pair h3 { margin: 0.8rem 0 0.2rem; font: 600 1.15rem var(--serif) }
.pair .sum { margin: 0; font-variant-numeric: tabular-nums }
.answer { outline: none }
.tag.interval { padding: 0.1rem 0.25rem; border-radius: 0.3rem; background: var(--paper); color: var(--sleeve-ink); font-weight: 700 }

.veil {
  display: grid;
  gap: 0.8rem;
  place-content: center;
  aspect-ratio: 3 / 4;
  padding: 0.75rem;
  border: 2px dashed var(--rule);
  border-radius: 0.6rem;
  text-align: center;
}

.veil p { margin: 0; color: var(--faint-ink); font: italic 1.15rem var(--serif) }
.veil button { height: auto; padding-block: 0.5rem; white-space: normal }
.method > p:first-child { margin-top: 0 }
.totals { display: flex; flex-wrap: wrap; gap: 0.35rem; margin: 0.7rem 0 0; padding: 0; list-style: none }
.totals li { margin: 0; padding: 0.2rem 0.5rem; border: 1px solid var(--rule); border-radius: 0.35rem; background: var(--paper); font: 0.85rem var(--font-sans) }

/* The machine's limits */

.marks { display: grid; gap: 0.6rem; margin: 0; padding: 0; list-style: none; outline: none }
.marks li { margin: 0; padding: 0.7rem 0.9rem; border-left: 4px solid var(--bad); border-radius: 0.4rem; background: var(--paper) }
.marks li.clear { border-color: var(--good) }
.marks p { margin: 0; line-height: 1.45 }
.marks :is(button, .aside) { margin-top: 0.5rem }

/* The seam, in chapters 3 and 4 */

g.body { --yarn: var(--body) }
.tag.name { color: var(--faint-ink); font-weight: 600 }
line { vector-effect: non-scaling-stroke; stroke-linecap: round }

.sewing p { display: flex; gap: 0.4rem; margin: 0; color: var(--faint-ink); font-size: 0.88rem }
.sewing strong { color: var(--ink); font-variant-numeric: tabular-nums }
.sewing span { margin-left: auto }
.sewing svg { display: block; width: 100%; height: 4.5rem; margin-block: 0.3rem }
.sewing line { stroke: var(--ink); stroke-width: 1.5 }
.sewing line.strained { stroke: var(--bad); stroke-width: 2.2 }
.tape.cap { fill: var(--sleeve) }
.tape.body { fill: var(--body) }
.overhang { fill: none }
.misfit .overhang { fill: var(--bad) }
#yarn .verdict, #repair .verdict { font-size: 1.45rem }

/* The order's sliders */

/* The sliders are below the verdict and the caption here, so both keep room for their longest words. */
@media (max-width: 56rem) {
  #yarn .verdict { flex: none; min-height: 2lh }
  #yarn .mark-key { min-height: 3lh }
}

.dial p { display: flex; justify-content: space-between; margin: 0; font-size: 0.92rem }
.dial span { font-weight: 600 }
.dial output { font-variant-numeric: tabular-nums }
.dial input { display: block; width: 100%; margin: 0 }

/* The bars are inset by half of the slider's thumb, so that each stands above its setting. */
.dial svg { display: block; width: calc(100% - 1rem); height: 2.6rem; margin: 0.2rem 0.5rem; overflow: visible }
.dial .allowed { fill: var(--good); opacity: 0.14 }
.dial line { stroke: var(--good); stroke-width: 3.5; opacity: 0.6 }
.dial line.over { stroke: var(--bad) }
.dial line.current { stroke-width: 7; opacity: 1 }
.aside.key { margin-top: -0.4rem; font-size: 0.8rem }

/* The repair */

/* The seam is level with the buttons. Where there's no room beside them, it stays just above. */
#repair { grid-template-areas: "prose figure" "panel seam" "panel measurements"; grid-template-rows: auto auto 1fr }
.bench { display: contents }
.bench .seam { grid-area: seam }
.bench .panel { grid-area: panel }

/* This has room for its longest words, so that no button moves under the reader's finger. */
.outcome { min-height: 3.6rem; margin-top: 0.5rem }

polyline.altered { fill: none; stroke: var(--altered); stroke-width: 13; opacity: 0.7 }
rect.altered { fill: var(--altered) }
.tag.altered { background: var(--altered); color: var(--paper) }

/* A mark lies along its slope or on the fabric, so the purple moves out and up, to run beside it.
   `room_for_purple`, in chapters/seam_picture.stet, has to cover this offset and the one for phones. */
polyline.altered.marked { translate: 1.3% -2.2% }

.slopes { margin: 0; padding: 0; list-style: none }

/* A row is tall enough for its note, so that no button moves when a slope is altered. */
.slopes li { display: flex; gap: 0.4rem; align-items: center; min-height: 3.25rem; margin: 0; border-top: 1px solid var(--rule) }
.slopes li > strong { flex: none; width: 1.4rem; border-radius: 0.25rem; line-height: 1.4rem; text-align: center }
.slopes li.altered > strong { background: var(--altered); color: var(--paper) }
.slopes p { flex: 1; margin: 0; font-size: 0.92rem; font-variant-numeric: tabular-nums; line-height: 1.2 }
.slopes small { display: block; color: var(--altered); font-size: 0.75rem }
.slopes button { flex: none; padding-inline: 0.55rem }
.stuck { color: var(--bad) }
.stuck:empty { margin-top: -1rem }
.measurements { grid-area: measurements; align-self: start }
.measurements .aside { margin-block: 0.5rem }
.measurements td.flag { width: 6rem; color: var(--bad); font-weight: 600 }

@media (max-width: 56rem) {
  #repair { grid-template: "prose" "figure" "panel" "measurements" / minmax(0, 1fr) }
  #repair .verdict { font-size: 1rem }
  .bench { display: block; grid-area: panel }
  .bench .seam { position: sticky; top: 0; z-index: 1; padding-top: 0.4rem; background: var(--page) }
  .bench .sewing svg { height: 2.5rem }
  .bench button { scroll-margin-top: 11rem }
  .outcome { min-height: 4.2rem; margin-top: 0.25rem }
  .outcome .caveat { font-size: 0.85rem }
}

/* The program */

.player { gap: 0.5rem 1rem }
.player button { min-width: 6.5rem }
.player input { flex: 1; min-width: 8rem }
.progress { min-width: 12.5rem; text-align: right; font-variant-numeric: tabular-nums }
.no-room:empty { margin-top: -1rem }
.toolbar.download { gap: 0.5rem 1rem; align-items: start }
.download .verdict, .download .caveat { flex: 1; min-width: 7rem; font-size: 1rem }
.needles { stroke: var(--ink); stroke-width: 10 }
.rail { fill: var(--faint-ink) }
.carriage { fill: var(--handle); stroke: var(--ink) }
.listing { grid-column: 1 / -1 }

.listing, .measurements {
  min-width: 0;
  padding: 0.5rem 1.25rem;
  border-radius: 0.6rem;
  background: var(--background);
  box-shadow: 0 0 0 1px var(--rule);
  font-variant-numeric: tabular-nums;
}

/* Phones */

@media (max-width: 34rem) {
  .stage { --dot: 0.75rem }
  .tag.letter { width: 0.85rem; height: 0.85rem; font-size: 0.6rem }
  .tag.name { font-size: 0.7rem }
  .toolbar { gap: 0.5rem 0 }
  .toolbar .segmented button, .toolbar .ghost { padding-inline: 0.45rem }
  .player { gap: 0.5rem 1rem }
  .progress { text-align: left }
  .measurements { padding-inline: 0.6rem }
  .measurements :is(th, td) { padding-inline: 0.3rem }
  .measurements td.flag { width: auto }

  /* `room_for_purple`, in chapters/seam_picture.stet, has to cover this offset and half of this width. */
  polyline.altered { stroke-width: 10 }
  polyline.altered.marked { translate: 2.1% -3.6% }

  /* The two spacings are stacked, with the verdict under the reader's own. */
  .pair { display: contents }
  .answer { order: 1 }
  .veil { aspect-ratio: auto; padding: 1.5rem }

  #yarn .verdict { font-size: 1.25rem }
  #yarn .mark-key { min-height: 4lh }
}
