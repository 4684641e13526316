@import "stet/look";

@palette { color: #ffc83d }

/* The whole page keeps to these eight colors. */
:root {
  --ink: #0c0a1d;
  --night: #252259;
  --slate: #504b92;
  --mist: #a5a3dc;
  --cream: #fff4d6;
  --gold: #ffc83d;
  --ember: #ea5a3c;
  --teal: #3fb89b;

  --radius: 0;
  --font-sans: ui-monospace, "Cascadia Mono", Menlo, Consolas, "DejaVu Sans Mono", monospace;
  --font-heading: var(--font-sans);
}

.fill-ink { fill: var(--ink) }
.fill-night { fill: var(--night) }
.fill-slate { fill: var(--slate) }
.fill-mist { fill: var(--mist) }
.fill-cream { fill: var(--cream) }
.fill-gold { fill: var(--gold) }
.fill-ember { fill: var(--ember) }
.fill-teal { fill: var(--teal) }

html, body, main { background: var(--ink); color: var(--cream) }
svg { display: block; shape-rendering: crispEdges }
h1, h2, p { margin: 0 }
h2 { color: var(--gold); font-size: 1.15rem }
h2 small { color: var(--mist); font-size: inherit; font-weight: normal }
:focus-visible { outline: 2px solid var(--cream); outline-offset: 2px }
main:focus-visible { outline: none }

button {
  border: 0;
  background: var(--night);
  box-shadow: inset 0 -3px var(--slate);
  color: var(--cream);
  touch-action: manipulation;
  transition: none;
}

button.primary {
  background: var(--gold);
  box-shadow: inset 0 -3px var(--ember);
  color: var(--ink);
  font-weight: bold;
}

button:disabled {
  background: none;
  box-shadow: inset 0 0 0 2px var(--night);
  color: var(--slate);
  opacity: 1;
}

button:enabled:active { translate: 0 2px; box-shadow: none }

@media (hover: hover) {
  button:enabled:hover { background: var(--slate) }
  button.primary:enabled:hover { background: var(--cream) }
}

/* The layout: one column on a phone, and the scene beside a panel on anything wider. */

main {
  display: grid;
  grid-template-columns: minmax(0, 1fr);
  gap: 10px;
  max-width: 692px;
  margin: auto;
  padding: 10px;
}

main > header {
  display: flex;
  flex-wrap: wrap;
  align-items: center;
  justify-content: space-between;
  gap: 14px 8px;
}

h1 svg { width: 114px }
nav { display: flex; flex: 1; gap: 6px }
nav button { flex: 1; padding-inline: 6px; font-size: 0.8rem }
.lesson h2 { overflow-wrap: anywhere }
.lesson.made { display: grid; grid-template: minmax(32px, auto) / minmax(0, 1fr) 64px; align-items: center; gap: 8px }
.lesson button { height: 32px; min-height: 0; padding: 0 }
.lesson p { margin-top: 4px; font-size: 0.875rem }

.play {
  display: grid;
  grid-template-columns: minmax(0, 1fr);
  gap: 10px;
  align-content: start;
  container-type: inline-size;
}

/* The scene leaves room for what's under it, so that it's in sight while the buttons are. */
@media (orientation: portrait) {
  .stage {
    --under: 370px;
    width: clamp(252px, (100svh - var(--under)) * 1.4, 100%);
    margin-inline: auto;
  }
}

@media (orientation: portrait) and (max-height: 680px) {
  .stage { --under: 250px }
  .dial { order: 1 }
}

@media (min-width: 480px) and (orientation: landscape) {
  main {
    --room: min(100vw - 380px, (100dvh - 116px) * 1.4);
    --least: min(336px, (100dvh - 100px) * 1.4);
    --scene: clamp(var(--least), round(down, var(--room), 168px), 1344px);
    grid-template: repeat(4, auto) 1fr / minmax(252px, var(--scene)) minmax(190px, 300px);
    place-content: center;
    gap: 16px min(2.5vw, 28px);
    max-width: none;
  }

  body { display: grid; align-content: center; min-height: 100dvh }
  h1 svg { width: 285px; max-width: 100% }
  .play { position: sticky; top: 10px; grid-area: 1 / 1 / -1; align-self: start }
}

/* The scene. Inside its SVG, a px is one of the picture's own pixels. */

.stage { position: relative; outline: 3px solid var(--night) }
.waiting { display: grid; place-content: center; aspect-ratio: 1.4; color: var(--gold) }
.stage > svg { width: 100% }
.descending { animation: descend 500ms steps(10) }
.moving { transition: translate 120ms steps(4), transform 120ms steps(4) }
.chaser, .stone { transition: translate 120ms steps(4), transform 160ms steps(6) 70ms }
.facing-left { transform: translateX(12px) scaleX(-1) }
.held > g { translate: 0 -11px; transition: translate 220ms steps(11) 240ms }
.ledges.vanishing { animation: tremble 700ms steps(1) infinite }
.watcher { animation: glimpse 240ms steps(1) }

@keyframes descend { from { translate: 0 120px } }
@keyframes glimpse { from { opacity: 0 } }
@keyframes tremble { 10%, 30% { translate: 1px } 20%, 40% { translate: 0 } }

/* The dial. Each phase stands on the kind of ledge that exists during it. */

.dial ol {
  display: grid;
  grid-template-columns: repeat(6, 1fr);
  margin: 0;
  padding: 0;
  list-style: none;
}

.dial li { margin: 0; padding: 7px 0 17px }
.dial li.pale { box-shadow: inset 0 -3px var(--mist), inset 0 -10px var(--cream) }

.dial li.black {
  box-shadow: inset 0 -2px var(--slate), inset 0 -7px var(--ink), inset 0 -10px var(--teal);
}

.dial li[aria-current="true"] {
  background: var(--slate);
  outline: 3px solid var(--gold);
  z-index: 1;
}

.dial svg { width: min(36px, 90%); margin: auto }
.dial p { display: grid; margin-top: 10px; font-size: 0.875rem; container-type: inline-size }
.dial b { color: var(--gold) }

/* Where its longest words take two lines, so do the rest, or the buttons would move. */
@container (width < 32ch) {
  .dial span { min-height: 2lh }
}

/* The card at the end of a chase. */

.end-card {
  --tone: var(--gold);
  position: absolute;
  inset: 3% 8px auto;
  display: flex;
  align-items: center;
  justify-content: space-between;
  gap: 12px;
  max-width: 32rem;
  margin: auto;
  padding: min(1.5vw, 14px) min(2vw, 18px);
  border: 3px solid var(--tone);
  background: var(--ink);
  font-size: clamp(0.75rem, 2vw, 0.9rem);
  animation: glimpse 350ms steps(1);
}

.end-card.low { inset: auto 8px 3% }
.end-card.lost { --tone: var(--ember) }
.end-card b { display: block; color: var(--tone); font-size: 1.3em }
.end-card button { flex: none }
.ways-back, .ways-on { display: grid; flex: none; gap: 8px }
.ways-on button { padding-inline: 6px }

/* The controls. */

.controls { display: grid; grid-template-columns: repeat(3, 1fr); gap: 6px; align-content: start }
.controls button { height: 44px; padding: 0; user-select: none }
.controls .move { font-size: 1.1rem; font-weight: bold }
.controls .move:enabled { background: var(--slate); box-shadow: inset 0 -3px var(--mist) }
.keys { grid-column: 1 / -1; color: var(--mist); font-size: 0.75rem; text-align: center }

.timeline {
  display: flex;
  align-items: center;
  gap: 12px;
  font-size: 0.875rem;
  white-space: nowrap;
}

.timeline .turn { min-width: 8ch }

/* This keeps room for its longest words, so that the buttons never move under a thumb. */
.notice {
  display: flex;
  align-items: center;
  justify-content: center;
  gap: 1ch;
  height: 2lh;
  color: var(--gold);
  font-size: clamp(0.7rem, 3.3cqi, 0.875rem);
  text-align: center;
}

.notice button { flex: none; font-size: inherit }

.timeline input {
  flex: 1;
  min-width: 0;
  height: 24px;
  border-radius: 0;
  appearance: none;
  background: repeating-linear-gradient(90deg, var(--slate) 0 6px, var(--night) 0 12px) center / 100% 6px no-repeat;
}

.timeline input::-webkit-slider-runnable-track { background: none }

.timeline input::-webkit-slider-thumb {
  appearance: none;
  width: 14px;
  height: 22px;
  border: 0;
  border-radius: 0;
  background: var(--gold);
  box-shadow: none;
  clip-path: none;
}

.timeline input::-moz-range-thumb {
  width: 14px;
  height: 22px;
  border: 0;
  border-radius: 0;
  background: var(--gold);
}

@media (pointer: coarse) {
  .keys { display: none }
}

/* Stet's notice that a save has failed, and its toast for a bad link. Its look would pad the body. */

body { padding: 0 }

#notices { bottom: 6px }

#notices, .toast {
  padding: 6px 6px 6px 12px;
  border: 3px solid var(--ember);
  background: var(--ink);
  box-shadow: none;
  color: var(--cream);
  font-size: clamp(0.75rem, 2vw, 0.875rem);
}

#notices button { flex: none; height: 32px; padding-inline: 12px; text-decoration: none }

/* The dialogs. */

dialog {
  border: 3px solid var(--slate);
  background: var(--ink);
  box-shadow: none;
  color: var(--cream);
}

dialog::backdrop {
  background: repeating-conic-gradient(var(--ink) 0 75%, transparent 0) 0 0 / 4px 4px;
  backdrop-filter: none;
}

dialog header { display: flex; align-items: center; justify-content: space-between }

.cliff-map { width: 56rem; max-width: calc(100vw - 20px) }

.cliff-map ol, .shelf {
  display: grid;
  grid-template-columns: repeat(auto-fill, minmax(min(9rem, 40%), 1fr));
  gap: 10px;
  padding: 0;
  list-style: none;
}

.cliff-map li { display: grid; margin: 0 }

.cliff-map li button, .shelf .choice {
  display: flex;
  flex-direction: column;
  justify-content: start;
  gap: 4px;
  height: auto;
  padding: 6px 6px 10px;
  font-size: 0.75rem;
  white-space: normal;
}

.cliff-map svg { width: 100%; height: auto; outline: 2px solid var(--ink) }
.cliff-map [aria-current="true"] { box-shadow: inset 0 0 0 3px var(--gold) }
.cliff-map small { margin-top: auto; color: var(--mist); font-size: inherit }
.cliff-map li:last-child { grid-column: 1 / -1 }
.cliff-map .won { color: var(--gold) }

.your-screens { display: grid; gap: 10px; outline: none }
.your-screens header { flex-wrap: wrap; justify-content: start; gap: 6px }
.your-screens h2 { flex: 1 0 auto }
.your-screens header div { display: flex; gap: 6px }
.your-screens p { color: var(--mist); font-size: 0.8rem }
.shelf article { display: grid; grid-template: 1fr auto / auto auto; gap: 4px }
.shelf button { min-width: 0; padding-inline: 4px; font-size: 0.75rem }
.shelf .choice { grid-column: 1 / -1; overflow-wrap: anywhere }

.confirm h2 { overflow-wrap: anywhere }
.confirm p { margin-top: 8px; color: var(--mist) }
.confirm .danger { box-shadow: inset 0 -3px var(--ember) }

.help { width: 52rem; max-width: calc(100vw - 20px); font-size: 0.85rem }

.help ul {
  display: grid;
  grid-template-columns: repeat(auto-fit, minmax(min(18rem, 100%), 1fr));
  gap: 14px 24px;
  padding: 0;
}

.help li { display: flex; align-items: center; gap: 12px; margin: 0 }
.help li svg { flex: none; width: 48px; background: var(--night) }
.help dl { display: grid; grid-template-columns: repeat(auto-fit, minmax(12rem, 1fr)); gap: 0 24px }
.help dl * { border-color: var(--night) }
.help kbd { color: var(--cream) }
.help kbd kbd { border: 0; background: var(--slate) }
.workshop-rules { display: grid; gap: 10px }

/* The workshop. Nothing in it changes size with an edit, or the picture would move under a drag. */

.board { cursor: crosshair; touch-action: none; user-select: none }
.board:focus-visible { outline: 3px solid var(--cream); outline-offset: 0 }
.board:not(:focus) .cursor { opacity: 0 }
.board g { animation: none; transition: none; pointer-events: none }
.verdict { height: 24px; color: var(--ember); font-size: clamp(0.75rem, 4.5cqi, 1rem); font-weight: bold; text-align: center }
.verdict.ready { color: var(--teal) }

/* A warning and a message can take four lines, so they're set tight, and may use the gaps around them. */
.stacked { flex-direction: column; gap: 1px }
.stacked span { line-height: 1.1 }
.stacked .unsaved { color: var(--ember) }

button .swatch { flex: none; width: 24px; height: 24px; background: var(--night) }
.tools { display: grid; grid-template-columns: repeat(3, minmax(0, 1fr)); gap: 4px; container-type: inline-size }

.tools button {
  justify-content: start;
  gap: 5px;
  height: 40px;
  padding: 0 0 2px 6px;
  font-size: 0.7rem;
  line-height: 1.1;
  text-align: start;
  white-space: normal;
}

@container (width < 270px) {
  .tools button { flex-direction: column; gap: 2px; height: 58px; padding: 4px 0 0; text-align: center }
}

.cheese-settings { display: flex; flex-wrap: wrap; gap: 4px; container-type: inline-size }
.cheese-settings p { width: 100%; color: var(--mist); font-size: 0.75rem }
.cheese-settings button { flex: 1; height: 40px; padding: 0 }

@container (width < 270px) {
  .cheese-settings p { height: 2lh }
  .cheese-settings button { flex-basis: 21% }
}

.finishing { display: grid; grid-template-columns: 1fr 1fr; gap: 6px; align-content: start }
.finishing button { height: 40px; padding: 0 }
.finishing label { grid-column: 1 / -1; grid-template-columns: 5ch minmax(0, 1fr); align-items: center; gap: 1ch }
.finishing input { grid-column: 2; border: 2px solid var(--slate); background: var(--ink); box-shadow: none; color: var(--cream) }
.finishing input::placeholder { color: var(--mist) }

button[aria-pressed="true"] { background: var(--slate); box-shadow: inset 0 0 0 3px var(--gold) }

/* The ending. */

.risen .moving { transition: translate 120ms steps(4), transform 2400ms steps(60) 500ms }
.risen .watcher { animation-duration: 2000ms }
.risen .eyes path { fill: var(--ink) }
.tally p { font-size: 0.875rem }

@media (prefers-reduced-motion: reduce) {
  * { animation: none !important; transition: none !important }
}
