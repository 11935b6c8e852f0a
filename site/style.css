@import "stet/look";

@palette { color: #f08a5d; gray: cool }

:root {
  --font-heading: "Iowan Old Style", "Palatino Linotype", Palatino, Georgia, serif;
  --radius: 10px;
  --night: #0d1a24;
  --cream: #f7ebdd;
  --mist: #9fb4c2;
  --clay: #ffab80;
  --gold: #ffd866;
  --ice: #7fe3f0;
  --line: rgb(190 220 240 / 0.14);
}

body { background: var(--night) }

main {
  display: grid;
  grid-template:
    "title stage tally" auto
    "tools stage lesson" minmax(0, 1fr) / 16.5rem minmax(0, 1fr) 19.5rem;
  height: 100dvh;
  color: var(--cream);
  background: radial-gradient(ellipse 60% 75% at 48% 52%, #28485a, #162c3a 55%, var(--night));
}

main > header { grid-area: title; padding: 1.5rem 0.5rem 0 1.5rem }
main > header p { margin: 0.6rem 0 0; color: var(--mist); font-size: 0.9rem }
h1 { margin: 0; font-size: 2.5rem; font-weight: 600; line-height: 1; letter-spacing: -0.02em }
h1 em { color: var(--clay); font-weight: 400 }

section > h2 {
  margin: 0 0 0.55rem;
  color: var(--mist);
  font: 600 0.72rem var(--font-sans);
  letter-spacing: 0.07em;
  text-transform: uppercase;
}

button:not(.primary) { color: var(--cream); background: rgb(190 220 240 / 0.06); border-color: var(--line) }
button:not(.primary, :disabled):hover { background: rgb(190 220 240 / 0.14) }
.choices { display: flex; flex-wrap: wrap; gap: 0.35rem }
.choices > button { flex: auto }

/* The stage */

.stage { grid-area: stage; position: relative }
canvas { position: absolute; inset: 0; width: 100%; height: 100%; touch-action: none }

/* The counts */

.tally { grid-area: tally; padding: 1.75rem 1.5rem 0 0.5rem }

.tally dl {
  display: grid;
  grid-template-columns: repeat(3, 1fr);
  gap: 0;
  margin: 0;
  border: 1px solid var(--line);
  border-radius: var(--radius);
  background: rgb(5 14 22 / 0.35);
}

.tally dl > div { display: flex; flex-direction: column-reverse; align-items: center; padding: 0.55rem }
.tally dt { color: var(--mist); font-size: 0.82rem }
.tally dd { margin: 0; font-size: 2.4rem; font-weight: 600; line-height: 1.1; animation: flash 0.9s }

.tally dl > .cells {
  grid-column: 1 / -1;
  flex-direction: row;
  justify-content: space-between;
  padding: 0.45rem 1rem;
  border-top: 1px solid var(--line);
}

.tally .cells dd { font-size: 1rem; font-variant-numeric: tabular-nums; animation: none }

@keyframes flash { from { color: var(--gold); scale: 1.5 } }

@media (prefers-reduced-motion: reduce) {
  .tally dd { animation: none }
}

/* The lesson */

.lesson {
  grid-area: lesson;
  display: grid;
  align-content: start;
  gap: 1.3rem;
  padding: 1.3rem 1.5rem 1rem 0.5rem;
  overflow-y: auto;
}
