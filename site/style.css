@import "stet/look";

@palette { color: #f08a5d; gray: cool }

:root {
  --font-heading: "Iowan Old Style", "Palatino Linotype", Palatino, Georgia, serif;
  --radius: 10px;
  --night: #0d1a24;
  --cream: #f7ebdd;
  --mist: #9fb4c2;
  --clay: #ffab80;
  --gold: #ffd866;
  --ice: #7fe3f0;
  --crema: #d9a566;
  --line: rgb(190 220 240 / 0.14);
}

:root, body { background: var(--night) }

main {
  display: grid;
  grid-template:
    "title stage tally" auto
    "tools stage gauge" auto
    "tools stage lesson" minmax(0, 1fr) / 16.5rem minmax(0, 1fr) 19.5rem;
  height: 100dvh;
  color: var(--cream);
  background: radial-gradient(ellipse 60% 75% at 48% 52%, #28485a, #162c3a 55%, var(--night));
}

main > header { grid-area: title; padding: 1.5rem 0.5rem 0 1.5rem }
main > header p { margin: 0.6rem 0 0; color: var(--mist); font-size: 0.9rem }
h1 { margin: 0; font-size: 2.5rem; font-weight: 600; line-height: 1; letter-spacing: -0.02em }
h1 em { color: var(--clay); font-weight: 400 }

section > h2 {
  margin: 0 0 0.55rem;
  color: var(--mist);
  font: 600 0.72rem var(--font-sans);
  letter-spacing: 0.07em;
  text-transform: uppercase;
}

button:not(.primary) { color: var(--cream); background: rgb(190 220 240 / 0.06); border-color: var(--line) }
button:not(.primary, :disabled):hover { background: rgb(190 220 240 / 0.14) }
.choices { display: flex; flex-wrap: wrap; gap: 0.35rem }
.choices > button { flex: auto }

/* The stage */

.stage { grid-area: stage; position: relative; container-type: size; overflow: clip; user-select: none }
canvas { position: absolute; inset: 0; width: 100%; height: 100%; touch-action: none; cursor: crosshair }

.ring {
  position: absolute;
  aspect-ratio: 1;
  translate: -50% -50%;
  border: 1.5px solid rgb(255 255 255 / 0.45);
  border-radius: 50%;
  pointer-events: none;
}

.mark {
  position: absolute;
  inset: 50% auto auto 50%;
  width: 1.1rem;
  aspect-ratio: 1;
  translate: -50% -50%;
  background: linear-gradient(white 0 0) center / 100% 2px no-repeat, linear-gradient(white 0 0) center / 2px 100% no-repeat;
  filter: drop-shadow(0 0 1px black) drop-shadow(0 0 1px black);
  pointer-events: none;
}

.controls {
  position: absolute;
  inset: 1.5rem 0.25rem auto;
  display: flex;
  flex-wrap: wrap;
  justify-content: center;
  gap: 0.35rem clamp(0.35rem, 10cqw - 2rem, 1.5rem);
  pointer-events: none;
}

.controls > * { pointer-events: auto }

/* This keeps its width when its words change. */
.tilt { min-width: 6.5rem }
.controls > label { display: flex; align-items: center; gap: 0.35rem; font-size: 0.82rem }

/* Where the row is full, Center goes under it, in a corner, since the room is round. */
@container (max-width: 30rem) {
  .center { position: absolute; top: calc(100% + 0.35rem); left: 0.75rem }
}

.caption { position: absolute; inset: auto 1rem 1.1rem; text-align: center; pointer-events: none }
.caption small { display: block; color: var(--mist) }

.caption p {
  width: fit-content;
  margin: 0 auto 0.3rem;
  padding: 0.45rem 1rem;
  border-radius: 1.2rem;
  background: rgb(5 14 22 / 0.65);
  font-size: 1.02rem;
  text-wrap: pretty;
}

[data-danger="tear"], [data-danger="puncture"] { color: var(--gold) }
[data-danger="seal"], [data-danger="weld"] { color: var(--ice) }

/* The tools */

.toolbox {
  grid-area: tools;
  display: grid;
  align-content: start;
  gap: 1.1rem;
  padding: 1.4rem 3rem 1rem 1.5rem;
  overflow-y: auto;
}

.tools { display: grid; grid-template-columns: 1fr 1fr; gap: 0.35rem }
.tools button { flex-direction: column; gap: 0.15rem; height: auto; padding: 0.5rem 0 0.4rem }
.tools svg { width: 1.3rem; height: 1.3rem }
.cutting { --clay: #ff8fb3 }
.cutting h2 { color: var(--clay) }
.ring.cutting { border: 2px dashed white }
.size { display: grid; grid-template-columns: auto 1fr; align-items: baseline; gap: 0.35rem 0.5rem; color: var(--mist) }
.size b { color: var(--cream); font-size: 0.875rem }
.size input { grid-column: 1 / -1 }
main button[aria-pressed="true"]:not(:disabled), main button[aria-pressed="true"]:hover { color: #2a130c; background: var(--clay) }

/* The counts */

.tally { grid-area: tally; padding: 1.75rem 1.5rem 0 0.5rem }

.tally dl {
  display: grid;
  grid-template-columns: repeat(3, 1fr);
  gap: 0;
  margin: 0;
  border: 1px solid var(--line);
  border-radius: var(--radius);
  background: rgb(5 14 22 / 0.35);
}

.tally dl > div { display: flex; flex-direction: column-reverse; align-items: center; padding: 0.55rem }
.tally dt { color: var(--mist); font-size: 0.82rem }
.tally dd { margin: 0; font-size: 2.4rem; font-weight: 600; line-height: 1.1; animation: flash 0.9s }

.tally dl > .cells {
  grid-column: 1 / -1;
  flex-direction: row;
  justify-content: space-between;
  padding: 0.45rem 1rem;
  border-top: 1px solid var(--line);
}

.tally .cells dd { font-size: 1rem; font-variant-numeric: tabular-nums; animation: none }

@keyframes flash { from { color: var(--gold); scale: 1.5 } }

@media (prefers-reduced-motion: reduce) {
  .tally dd { animation: none }
}

/* The gauge */

.gauge {
  grid-area: gauge;
  display: grid;
  grid-template-columns: minmax(9.6rem, auto) 1fr;
  align-items: center;
  gap: 0.25rem 0.6rem;
  margin: 0.7rem 1.5rem 0 0.5rem;
  padding: 0.55rem 0.8rem;
  border: 1px solid rgb(217 165 102 / 0.4);
  border-radius: var(--radius);
  background: #231a16;
}

.gauge > h2 { margin: 0; color: var(--crema); font-size: 1rem; font-variant-numeric: tabular-nums; letter-spacing: 0; text-transform: none }
.gauge .bar { display: flex; align-items: center; gap: 0.35rem; min-width: 0; color: var(--mist) }
.gauge progress { flex: 1; width: 0 }

/* It keeps two lines, so that the buttons below don't move as the advice does. */
.gauge > p { grid-column: 1 / -1; min-height: 2lh; margin: 0; font-size: 0.85rem; line-height: 1.3 }

/* The lesson */

.lesson {
  grid-area: lesson;
  display: grid;
  align-content: start;
  gap: 1.3rem;
  padding: 1.3rem 1.5rem 1rem 0.5rem;
  overflow-y: auto;
}

.goals { display: grid; grid-template-columns: 1fr 1.4fr 1fr }
.goals button, .starters button { padding-inline: 0.3rem }
.starters { gap: 0.25rem }

.challenges { display: grid; gap: 0.45rem; margin: 0; padding: 0; color: var(--mist) }
.challenges li { position: relative; display: grid; grid-template-columns: 1.7rem 1fr; align-items: center; margin: 0 }
.challenges small { grid-column: 2; color: var(--clay) }
.challenges .next { color: var(--cream) }
.challenges .done svg { color: #8ff0bd }
.make { width: 100%; margin-top: 0.6rem }

.explanation { width: 38rem; background: #142633; line-height: 1.55 }
.explanation p { color: var(--cream) }
.explanation :is(h2, h3) { font-family: var(--font-heading) }
.explanation h2 { font-size: 1.7rem; outline: none }
.explanation h3 { color: var(--clay); font-size: 1.15rem }

/* On a phone or a tablet held upright, the panels stack above and below the stage. */

@media (max-width: 60rem) {
  main {
    grid-template: "title" "tally" "stage" min(118vw, max(60svh, 20rem)) "gauge" "tools" "lesson" / minmax(0, 1fr);
    height: auto;
    overflow-anchor: none;
    background: linear-gradient(var(--night), #244252 32%, var(--night) 70%);
  }

  main > header { padding: 0.9rem 1rem 0 }
  main > header p { margin-top: 0.3rem; font-size: 0.8rem }
  h1 { font-size: 1.7rem }

  /* A scroll goes by whole pixels, and would otherwise cut off part of one. */
  .tally, .stage { scroll-margin: 1px }

  .tally { padding: 0.7rem 1rem 0 }
  .tally dl { grid-template-columns: 1fr 1fr 1fr 1.4fr }
  .tally dl > :is(div, .cells) { grid-column: auto; flex-direction: column-reverse; padding: 0.35rem 0; border: 0 }
  .tally dd, .tally .cells dd { font-size: 1.3rem }

  .controls { top: 0.6rem }
  .controls button { padding-inline: 0.5rem }
  .caption { inset: auto 0.5rem 0.2rem }
  .caption p { font-size: 0.88rem }

  /* Being under the stage, it never moves the clay. In a short window it sticks to the bottom. */
  .gauge { position: sticky; bottom: 0; margin: 0.2rem 1rem 0 }

  .toolbox { grid-template-columns: repeat(4, 1fr); align-items: end; gap: 0.7rem 0.5rem; padding: 0.7rem 1rem 0 }
  .toolbox > :first-child { grid-column: span 3 }
  .toolbox > :is(.size, .history) { grid-column: span 2 }
  .toolbox h2 { font-size: 0.6rem; letter-spacing: 0; white-space: nowrap }
  .tools { grid-template-columns: none; grid-auto-flow: column; grid-auto-columns: 1fr; gap: 2px }
  .tools button { min-width: 0; font-size: 0.66rem }
  .history button { padding-inline: 0.4rem }

  .lesson { padding: 1rem 1rem 2rem }
}
