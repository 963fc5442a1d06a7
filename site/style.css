@import "stet/look";

@palette { color: #f0a830; gray: warm }

:root {
  --font-heading: Georgia, "Liberation Serif", serif;
  --night: #24160f;
  --cream: #fff4dc;
  --ink: #3a2415;
  --gold: #f5b942;
  --leaf: #2c7a3f;
  --chili: #c23b2b;
}

main {
  display: grid;
  grid-template: auto minmax(0, 1fr) auto / minmax(0, 1fr);
  height: 100dvh;
  background: var(--night);
  color: var(--cream);
}

main > header, main > footer { display: flex; align-items: center; gap: 0.5rem 1.25rem; padding: 0.4rem 1rem }
main > header h1 { margin-inline-end: auto; font-size: 1.25rem; color: var(--gold); white-space: nowrap }
main > footer { min-height: 3.25rem }

/* The stage is as large as fits. What stands on it is sized in ems, which follow its width. */
.room { container-type: size; display: grid; place-items: center }

.stage {
  --width: min(100cqw, 100cqh * var(--aspect));
  position: relative;
  width: var(--width);
  aspect-ratio: var(--aspect);
  overflow: hidden;
  border-radius: 0.7em;
  font-size: calc(var(--width) / 76);
  line-height: 1.2;
  user-select: none;
  -webkit-user-select: none;
}

.stage.tall { font-size: calc(var(--width) / 29) }
.stage canvas { position: absolute; inset: 0; width: 100%; height: 100%; touch-action: none; cursor: grab }
.stage canvas:active { cursor: grabbing }
.pinned { position: absolute; translate: -50% -50%; pointer-events: none; white-space: nowrap }

.label {
  padding: 0.2em 0.75em;
  border-radius: 1em;
  background: rgb(20 28 32 / 0.8);
  box-shadow: 0 0.1em 0.3em rgb(0 0 0 / 0.35);
  color: white;
  font-size: 0.92em;
  font-weight: 600;
  font-variant-numeric: tabular-nums;
}

.tone-waiting { background: var(--gold); color: var(--ink) }
.tone-ready { background: var(--leaf) }
.tone-urgent { background: var(--chili) }
