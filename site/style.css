@import "stet/look";

@palette { color: #f0a830; gray: warm }

:root {
  --font-heading: Georgia, "Liberation Serif", serif;
  --night: #24160f;
  --cream: #fff4dc;
  --ink: #3a2415;
  --gold: #f5b942;
  --leaf: #2c7a3f;
  --chili: #c23b2b;
}

main {
  display: grid;
  grid-template: auto minmax(0, 1fr) auto / minmax(0, 1fr);
  height: 100dvh;
  background: var(--night);
  color: var(--cream);
}

main > header, main > footer { display: flex; align-items: center; gap: 0.5rem 1.25rem; padding: 0.4rem 1rem }
main > header h1 { margin-inline-end: auto; font-size: 1.25rem; color: var(--gold); white-space: nowrap }
main > footer { min-height: 3.25rem }

/* The stage is as large as fits. What stands on it is sized in ems, which follow its width. */
.room { container-type: size; display: grid; place-items: center }

.stage {
  --width: min(100cqw, 100cqh * var(--aspect));
  position: relative;
  width: var(--width);
  aspect-ratio: var(--aspect);
  overflow: hidden;
  border-radius: 0.7em;
  font-size: calc(var(--width) / 76);
  line-height: 1.2;
  user-select: none;
  -webkit-user-select: none;
}

.stage.tall { font-size: calc(var(--width) / 29) }
.stage canvas { position: absolute; inset: 0; width: 100%; height: 100%; touch-action: none; cursor: grab }
.stage canvas:active { cursor: grabbing }
.pinned { position: absolute; translate: -50% -50%; pointer-events: none; white-space: nowrap }

.label {
  padding: 0.2em 0.75em;
  border-radius: 1em;
  background: rgb(20 28 32 / 0.8);
  box-shadow: 0 0.1em 0.3em rgb(0 0 0 / 0.35);
  color: white;
  font-size: 0.92em;
  font-weight: 600;
  font-variant-numeric: tabular-nums;
}

.tone-waiting { background: var(--gold); color: var(--ink) }
.tone-ready { background: var(--leaf) }
.tone-urgent { background: var(--chili) }

.tickets {
  position: absolute;
  inset: 2.1em 0 auto;
  display: grid;
  grid-template-columns: repeat(4, minmax(0, 1fr));
  margin: 0;
  padding: 0;
  list-style: none;
  pointer-events: none;
}

.tickets li {
  position: relative;
  grid-row: 1;
  display: grid;
  gap: 0.2em;
  margin: 0 1.2em 0 7.8em;
  padding: 0.55em 0.75em;
  border-radius: 0.6em;
  background: #fffdf6;
  box-shadow: 0 0.15em 0.5em rgb(70 40 10 / 0.35);
  color: var(--ink);
  white-space: nowrap;
  animation: arrive 0.35s ease-out;
}

.tickets li::before {
  content: "";
  position: absolute;
  top: 4em;
  left: -0.35em;
  width: 0.8em;
  height: 0.8em;
  rotate: 45deg;
  background: inherit;
}

.tickets li.offered { outline: 0.25em solid var(--leaf) }
.tickets small { font-size: 0.85em; color: #7a6250 }
.tickets strong { font: bold 1.12em var(--font-heading) }
.tickets progress { width: 100%; height: 0.45em; margin-top: 0.15em; --primary: var(--leaf); accent-color: var(--leaf) }
.tickets progress.low { --primary: var(--chili); accent-color: var(--chili) }

[class^="shade-"]::before {
  content: "";
  display: inline-block;
  width: 0.8em;
  height: 0.8em;
  margin-inline-end: 0.35em;
  border: 1px solid rgb(0 0 0 / 0.25);
  border-radius: 50%;
  background: var(--shade);
}

.shade-pale { --shade: #f1ce86 }
.shade-golden { --shade: #e4a846 }
.shade-crisp { --shade: #b26c29 }

/* On a tall screen, each order hangs over its customer's head. */
.tall .tickets { top: 0.25em }
.tall .tickets li { gap: 0; margin: 0 0.2em; padding: 0.2em 0.4em 0.3em; font-size: 0.92em }
.tall .tickets li::before, .tall .tickets small { display: none }
.tall .tickets strong { font-size: 1em }

@keyframes arrive { from { opacity: 0; translate: 0 0.8em } }
