@import "stet/look";

@palette { color: #f0a830; gray: warm }

:root {
  --font-heading: Georgia, "Liberation Serif", serif;
  --night: #24160f;
  --cream: #fff4dc;
  --paper: #fffaee;
  --ink: #3a2415;
  --gold: #f5b942;
  --leaf: #2c7a3f;
  --chili: #c23b2b;
}

main {
  display: grid;
  grid-template: auto minmax(0, 1fr) auto / minmax(0, 1fr);
  height: 100dvh;
  background: var(--night);
  color: var(--cream);
}

main > header, main > footer { display: flex; align-items: center; gap: 0.5rem 1.25rem; padding: 0.4rem 1rem }
main > header > *, main > footer > * { margin: 0 }
main > header h1 { margin-inline-end: auto; font-size: 1.25rem; color: var(--gold); white-space: nowrap }
main > header { min-height: 2.75rem }
main > footer { justify-content: center; height: 3.25rem; padding-block: 0; font-size: 1.05rem; line-height: 1.25; text-align: center }
main > footer button { flex: none }
.refused { color: #ff9d8a; font-weight: 600 }

/* The stage is as large as fits. What stands on it is sized in ems, which follow its width. */
.room { container-type: size; display: grid; place-items: center }

.stage {
  --width: min(100cqw, 100cqh * var(--aspect));
  position: relative;
  width: var(--width);
  aspect-ratio: var(--aspect);
  overflow: hidden;
  border-radius: 0.7em;
  font-size: calc(var(--width) / 76);
  line-height: 1.2;
  user-select: none;
  -webkit-user-select: none;
}

.stage.tall { font-size: calc(var(--width) / 29) }
.stage canvas { position: absolute; inset: 0; width: 100%; height: 100%; touch-action: none; cursor: grab }
.stage.zoomed canvas { touch-action: manipulation }
@media not (any-pointer: coarse) { #zoom-hint { display: none } }
.stage canvas:active { cursor: grabbing }
.pinned { position: absolute; translate: -50% -50%; pointer-events: none; white-space: nowrap }

.label {
  padding: 0.2em 0.75em;
  border-radius: 1em;
  background: rgb(20 28 32 / 0.8);
  box-shadow: 0 0.1em 0.3em rgb(0 0 0 / 0.35);
  color: white;
  font-size: 0.92em;
  font-weight: 600;
  font-variant-numeric: tabular-nums;
  white-space: nowrap;
}

.place-number { width: 1.8em; border-radius: 0.4em; background: var(--night); color: var(--cream); font-weight: 700; line-height: 1.8; text-align: center }
.place-number[aria-current="true"] { background: var(--gold); color: var(--ink); outline: 0.2em solid white }

.tone-waiting { background: var(--gold); color: var(--ink) }
.tone-ready { background: var(--leaf) }
.tone-urgent { background: var(--chili) }

.tickets {
  position: absolute;
  inset: 2.1em 0 auto;
  display: grid;
  grid-template-columns: repeat(4, minmax(0, 1fr));
  align-items: start;
  margin: 0;
  padding: 0;
  list-style: none;
  pointer-events: none;
}

.stage:not(.tall) .tickets:has(.tip) { top: 0.5em }

.tickets li {
  position: relative;
  grid-row: 1;
  display: grid;
  gap: 0.2em;
  margin: 0 1.2em 0 7.8em;
  padding: 0.55em 0.75em;
  border-radius: 0.6em;
  background: #fffdf6;
  box-shadow: 0 0.15em 0.5em rgb(70 40 10 / 0.35);
  color: var(--ink);
  white-space: nowrap;
  animation: arrive 0.35s ease-out;
}

.tickets li::before {
  content: "";
  position: absolute;
  top: 4em;
  left: -0.35em;
  width: 0.8em;
  height: 0.8em;
  rotate: 45deg;
  background: inherit;
}

.tickets li.offered { outline: 0.25em solid var(--leaf) }
.tickets .place-number { position: absolute; top: calc(100% - 0.2em); right: 0.2em; margin: 0 }
.tickets .to-come { color: var(--chili) }
.tickets .tip { position: absolute; top: 100%; left: 0.4em; margin: 0; padding: 0 0.3em; border-radius: 0 0 0.4em 0.4em; background: var(--leaf); color: white; font-weight: 700 }
.tickets .tip.gone { background: #5c5048; font-weight: 400 }
.tickets small { font-size: 0.85em; color: #7a6250 }
.tickets strong { font: bold 1.12em var(--font-heading) }
.tickets progress { --bar: var(--leaf); appearance: none; width: 100%; height: 0.45em; margin-top: 0.15em; border: 0; background: #eadcc0 }
.tickets progress.low { --bar: var(--chili) }
.tickets progress::-webkit-progress-bar { background: #eadcc0 }
.tickets progress::-webkit-progress-value { background: var(--bar) }
.tickets progress::-moz-progress-bar { background: var(--bar) }

[class^="shade-"]::before {
  content: "";
  display: inline-block;
  width: 0.8em;
  height: 0.8em;
  margin-inline-end: 0.35em;
  border: 1px solid rgb(0 0 0 / 0.25);
  border-radius: 50%;
  background: var(--shade);
}

.shade-pale { --shade: #f1ce86 }
.shade-golden { --shade: #e4a846 }
.shade-crisp { --shade: #b26c29 }

/* On a tall screen, each order hangs over its customer's head. */
.tall .tickets { top: 0.25em }
.tall .tickets li { gap: 0; margin: 0 0.2em; padding: 0.2em 0.4em 0.3em; font-size: 0.92em }
.tall .tickets li::before, .tall .tickets small { display: none }
.tall .tickets strong { font-size: 1em }
.tall .tickets .tip { width: min-content; padding-inline: 0.2em; white-space: normal }

@keyframes arrive { from { opacity: 0; translate: 0 0.8em } }

dialog { background: var(--paper); color: var(--ink) }
.question { display: contents }
dialog h2 { font: bold 1.7rem / 1.2 var(--font-heading) }

dialog.tasting {
  display: grid;
  grid-template-columns: minmax(0, 1.9fr) minmax(19rem, 1fr);
  gap: 1.25rem;
  width: min(68rem, 96vw);
  max-width: none;
  padding: 1.1rem;
}

.tasting > *, .bill > *, .bill p, .bill h2 { margin: 0 }
.tasting figure canvas { display: block; width: 100%; border-radius: 0.6rem }
.tasting figcaption { margin-top: 0.6rem; font-size: 0.85rem; line-height: 1.7 }
.key { margin-inline-end: 0.3rem; padding: 0.1rem 0.45rem; border-radius: 0.3rem; color: var(--night); white-space: nowrap }
.key.few { background: #f7b39b }
.key.right { background: #a9e08a }
.key.many { background: #c3aef0 }

.bill { display: flex; flex-direction: column; gap: 0.8rem }
.bill header { display: flex; justify-content: space-between; gap: 0.5rem }
.bill header canvas { width: 6rem; height: 6rem; border-radius: 0.6rem; background: var(--night) }
#tip { color: var(--leaf); font-weight: 700 }
.stars { color: #c47f00; font-size: 1.7rem; line-height: 1.25 }
.bill blockquote { padding: 0; border: 0; color: inherit; font: italic 1.2rem / 1.35 var(--font-heading) }
.bill dl { display: block }
.bill dl div { display: grid; grid-template-columns: 4.6rem 1fr auto; gap: 0.5rem; padding: 0.45rem 0; border-top: 1px solid #eadcc0 }
.bill dt { color: inherit; font-size: inherit; font-weight: 600 }
.bill dd { margin: 0 }
.effect { color: var(--chili); font-weight: 700 }
.effect.good { color: var(--leaf) }
.bill footer { display: flex; gap: 0.6rem; margin-top: auto; background: var(--paper) }
.bill button { flex: 1 1 auto }
#stands { align-self: center; font-size: 0.8rem; line-height: 1.15 }

/* A card's main button takes the focus, which would scroll a tall card if it were out of view. */
.bill footer, .menu footer { position: sticky; bottom: 0 }
.menu footer { background: inherit; box-shadow: 0 0 0 0.5rem var(--paper), 0 1.2rem 0 0.5rem var(--paper) }
.menu summary, .gallery button { scroll-margin-bottom: 16rem }

@media (max-width: 46rem) {
  dialog.tasting { grid-template-columns: minmax(0, 1fr); gap: 0.7rem; padding: 0.8rem }
}

#takings { color: var(--gold); font-size: 1.15rem; font-weight: 700; font-variant-numeric: tabular-nums; white-space: nowrap }
.lost { color: #ff9d8a }
.target { color: var(--cream); font-size: 0.875rem; font-weight: 400 }

dialog.menu { width: min(30rem, 94vw); max-width: none; padding: 1.6rem; font-size: 1rem }
.menu > * { margin: 0 0 0.9rem }
.menu .lead { color: inherit; font-size: 1.08rem; line-height: 1.4 }
.menu footer { display: flex; flex-wrap: wrap; gap: 0.6rem; margin: 1.2rem 0 0 }
.menu footer button { flex: 1 1 auto; min-height: 2.75rem; font-size: 1rem }

#week { width: 100%; max-width: none; margin: 0; font-size: 0.9rem; line-height: 1.3 }
#week b { white-space: nowrap }

.menu dl.receipt { display: block; max-width: 27rem; font-variant-numeric: tabular-nums }
.receipt div { display: flex; justify-content: space-between; gap: 1rem; padding: 0.15rem 0 }
.receipt :is(dt, dd) { margin: 0; color: inherit; font: inherit }
.receipt div:last-child { border-top: 1px solid var(--ink); font-weight: 700 }

.recipe { display: grid; gap: 0.65rem; padding: 0; list-style: none; counter-reset: step }
.recipe li { position: relative; min-height: 1.65rem; margin: 0; padding-inline-start: 2.3rem; line-height: 1.35; counter-increment: step }

.recipe li::before {
  content: counter(step);
  position: absolute;
  inset-inline-start: 0;
  width: 1.65rem;
  border-radius: 50%;
  background: var(--chili);
  color: white;
  font-weight: 700;
  line-height: 1.65rem;
  text-align: center;
}

/* The first card stands aside, so that the stall shows. */
dialog.welcome { width: min(24rem, 94vw); box-shadow: 0 1rem 3rem rgb(0 0 0 / 0.6) }
dialog.welcome::backdrop { background: rgb(36 22 15 / 0.1); backdrop-filter: none }
.welcome h2 { color: var(--chili); font-size: 2.2rem }
@media (min-width: 60rem) { dialog.welcome { margin-inline: auto max(1rem, 50vw - 88vh) } }

dialog.closing:has(.gallery li) { width: min(62rem, 94vw) }
.gallery { display: grid; grid-template-columns: repeat(auto-fill, minmax(min(10.5rem, 40%), 1fr)); gap: 0.75rem; padding: 0; list-style: none }
.gallery li { margin: 0 }
.gallery button { display: grid; gap: 0.1rem; width: 100%; padding: 0; text-align: center }
.gallery canvas { width: 100%; border-radius: 0.5rem }
.gallery .stars { font-size: 1.05rem }

.menu dl.shortcuts { display: block; columns: 11rem 2; column-gap: 1.5rem; font-size: 0.9rem }
.menu dl.shortcuts > * { break-inside: avoid }

@media (max-width: 40rem) {
  main > header, main > footer { gap: 0.6rem; padding-inline: 0.6rem }
  main > header:has(#progress) h1 { display: none }
  main > footer { font-size: 0.9rem }
  #progress { margin-inline-end: auto }
}

/* On a narrow screen the day stands over its takings, so that the header is no taller than usual. */
@media (max-width: 40rem) and (aspect-ratio < 3 / 2) {
  main > header:has(.target) { display: grid; grid-template-columns: 1fr auto auto; align-content: center; row-gap: 0; padding-block: 0; line-height: 1.15 }
  main > header:has(.target) p { grid-column: 1 }
  main > header:has(.target) button { grid-area: 1 / 2 / 3 }
  main > header:has(.target) button:last-child { grid-column: 3 }
}

/* On a phone held sideways, the stage takes the whole height, and its type is as large as fits. */
@media (max-height: 30rem) and (min-aspect-ratio: 3 / 2) {
  main { grid-template: auto minmax(0, 1fr) / minmax(0, 1fr) 11rem }
  .room { grid-row: 1 / 3 }
  main > header, main > footer { gap: 0.5rem; padding: 0.6rem }
  main > header { flex-wrap: wrap }
  main > header h1 { font-size: 0.95rem; white-space: normal }
  main > header p, .lost, .target { display: block; width: 100% }
  main > footer { flex-direction: column; align-items: start; justify-content: space-between; height: auto; font-size: 0.9rem; text-align: start }
  .stage { font-size: calc(var(--width) / 56) }
  .label { padding-inline: 0.35em }
  .label.under-gauge { translate: 0 0.4em }
  .label, .tickets small, .tickets strong { font-size: 1em; line-height: inherit }
  .tickets { top: 0.5em }
  .tickets li { gap: 0.1em; margin: 0 0.3em 0 5.5em; padding: 0.35em 0.5em }
  .tickets li:has(.to-come) small { display: none }
  dialog.tasting { grid-template-columns: minmax(0, 1fr) minmax(19rem, 1.1fr); padding: 0.7rem }
  dialog.menu { width: min(42rem, 94vw); padding: 1rem }
  dialog.welcome { width: min(46rem, 94vw) }
  :is(.welcome, .closing) > * { margin-bottom: 0.45rem }
  :is(.welcome, .closing) footer { margin-top: 0.6rem }
  .welcome h2 { font-size: 1.7rem }
  .welcome .lead { font-size: 1rem; line-height: 1.25 }
  .welcome #best { font-size: 0.9rem; line-height: 1.3 }
  .welcome .recipe { gap: 0.15rem }
  .gallery { grid-template-columns: repeat(auto-fill, minmax(6.5rem, 1fr)) }
  .gallery button { font-size: 0.875rem }
  .receipt div { padding: 0 }
  .bill { gap: 0.4rem }
  .bill blockquote { font-size: 1rem }
  .bill dl div { padding-block: 0.1rem }
}
