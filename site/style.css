@import "stet/look";

@palette { color: #35604b; gray: warm }

:root {
  --font-size: 16px;
  --font-heading: Georgia, "Liberation Serif", serif;
  --bar-height: 3.75rem;
  --desk: #e9e4d6;
  --panel: #f8f6ef;
  --mark: #a5401d;
  --settled: #dcebdd;
  --unsettled: #fdeec5;
}

@media screen and (prefers-color-scheme: dark) {
  :root { --desk: #1b201d; --panel: #242a26; --mark: #f0a07f; --settled: #27402f; --unsettled: #453818 }
}

.app { display: flow-root; min-height: 100dvh; background: var(--desk) }
.app :is(h1, h2, h3, p) { margin: 0 }

/* The bar along the top. */

.top-bar {
  display: flex;
  align-items: center;
  gap: 1.5rem;
  height: var(--bar-height);
  padding-inline: 1.25rem;
  border-bottom: 1px solid var(--border);
  background: var(--panel);
}

.top-bar h1 {
  display: flex;
  align-items: center;
  gap: 0.5rem;
  color: var(--primary-text);
  font-size: 1.4rem;
  white-space: nowrap;
}

.top-bar .row { --gap: 0.125rem; flex-wrap: nowrap; margin-inline-start: auto }

.top-bar [role="tablist"] { flex: none; margin: 0; border: 0; box-shadow: none }
.app [role="tabpanel"] { margin: 0; padding: 0 }

/* The workbench: a panel, the desk with the plate on it, and another panel. */

.workbench { display: grid; grid-template-columns: minmax(0, 1fr) }

.side-panel {
  display: flex;
  flex-direction: column;
  gap: 1.25rem;
  padding: 1rem 1.25rem 1.5rem;
  background: var(--panel);
}

.side-panel .stack { --gap: 0.5rem }
.side-panel h2 { font-size: 1.15rem }
.side-panel p { font-size: 0.9rem }

.desk { padding: 1rem clamp(0.5rem, 2vw, 2rem) 3rem }
.desk-tools { max-width: 860px; margin: 0 auto 1rem }

.chosen-birds { margin: 0; padding: 0; list-style: none }
.chosen-birds li { display: flex; align-items: center; padding-block: 0.15rem }
.chosen-birds li > div { display: grid; flex: 1; justify-items: start; margin-inline-start: 0.5rem; overflow-wrap: anywhere }
.chosen-birds .link { font-size: 0.85rem }
.portrait { flex: none; width: 2.5rem; height: 2.25rem }

/* The marks. */

.verdict, .unresolved { padding: 0.6rem 0.75rem; border-radius: var(--radius); font-size: 0.9rem }
.verdict { background: var(--desk); font-weight: 600 }
.verdict.is-complete { background: var(--settled) }
.unresolved { display: grid; gap: 0.35rem; background: var(--unsettled); overflow-wrap: anywhere }

.unresolved button { justify-self: start; text-align: start; white-space: normal }

.candidates { margin: 0; padding: 0; list-style: none }
.candidates li { display: flex; align-items: center; gap: 0.5rem; padding-block: 0.4rem; border-top: 1px solid var(--border) }
.candidates li > div { display: grid; flex: 1; line-height: 1.25; overflow-wrap: anywhere }
.candidates select { width: auto }
.candidates .tick { flex: none; width: 1.1rem }
.candidates .is-shown :is(.tick, .name) { color: var(--mark); font-weight: 700 }

/* The plate. Its margins are always wide enough for the blocks' buttons. */

.paper {
  display: grid;
  grid-template-columns: max(4.4%, 1.75rem) minmax(0, 1fr) max(4.4%, 1.75rem);
  align-content: start;
  min-height: 28rem;
  margin-inline: auto;
  padding-block: 2rem;
  background: #fffdf7;
  box-shadow: 0 1px 2px #0002, 0 10px 32px #0002;
}

.paper > * { grid-column: 2 }
.paper > .empty { margin-top: 1.5rem }
.paper-print { max-width: 860px }
.paper-phone { max-width: 414px; padding-block: 1.25rem; border-radius: 1.25rem }
.strip { display: block; width: 100%; height: auto; overflow: visible }

/* Blocks, in the tray and on the plate. On the plate, their buttons sit in the margins. */

.tray { min-height: 3rem }
.tray > li { border: 1px solid var(--border); border-radius: var(--radius); background: var(--card) }
.tray li > div { display: grid; flex: 1; line-height: 1.3 }

.placed-blocks { gap: 0; min-height: 5rem }
.placed-blocks > li { position: relative; display: block; min-height: 3rem; margin: 0; padding: 0; border: 0; background: #fffdf7 }
.placed-blocks > li > button { position: absolute; top: 0.6rem; right: 100%; opacity: 0.6 }
.placed-blocks > li > .remove-block { right: auto; left: 100% }
.placed-blocks > li:is(:hover, :focus-within) > button { opacity: 1 }
.block > .empty { margin-top: 1rem; padding: 1rem }

/* The lists of species and traits. */

.app .library {
  --gap: 0.75rem;
  max-width: 68rem;
  margin: 1.5rem auto;
  padding: clamp(0.75rem, 2vw, 1.5rem);
  border-radius: var(--radius);
  background: var(--background);
}

.app .own-traits { max-width: 42rem }
.own-traits form { padding: 1rem; border: 1px solid var(--border); border-radius: var(--radius) }
.library h2 { font-size: 1.5rem }
.species-name { display: flex; align-items: center; gap: 0.75rem; text-align: start }
.species-name > span { display: grid; line-height: 1.3 }
.species-name .plumages { white-space: normal; overflow-wrap: anywhere }
.species-name .portrait { width: 3.5rem; height: 3rem }

/* A species' record. */

.species-dialog { width: min(66rem, 100vw - 1rem); max-width: none; padding: 0 }
.species-dialog form { display: grid; grid-template-columns: minmax(0, 1fr); gap: 0; max-width: none }
.identity, .record { --gap: 0.6rem; align-content: start; padding: 1.25rem }
.identity { background: var(--panel) }
.identity .portrait { width: 100%; height: 13rem; padding: 0.75rem; border-radius: var(--radius); background: #fffdf7 }
.record p { font-size: 0.9rem }
.app .record h3:not(:first-child) { margin-top: 0.75rem }
.record [role="tablist"] { flex-wrap: wrap; row-gap: 0; margin: 0 }
.record [role="tab"] { max-width: 100%; white-space: normal; overflow-wrap: anywhere }
.record [role="tabpanel"] { --gap: 0.6rem }
.record [role="tabpanel"] > select { max-width: 16rem }
.plumage-name { align-items: end }
.plumage-name label { flex: 0 1 20rem }

.species-dialog footer {
  position: sticky;
  bottom: 0;
  grid-column: 1 / -1;
  margin: 0;
  padding: 0.75rem 1.25rem;
  border-top: 1px solid var(--border);
  background: var(--panel);
}

.species-dialog footer p { flex: 1 }

/* The form's buttons are always in the lower half of the window, so messages keep to the upper, over
   the portrait. The list sets its own max-height inline. */
.app:has(.species-dialog) .toasts { --toasts-inset: 1rem auto auto 1rem; max-height: calc(50dvh - 1rem) !important; overflow-y: auto }

.fields { display: grid; grid-template-columns: repeat(auto-fill, minmax(13rem, 1fr)); gap: 0.75rem }
.field { display: grid; grid-template-columns: minmax(0, 1fr); align-content: start; gap: 0.3rem }
.field > label { display: contents }
.field .caption { order: -1 }
.followed { padding: 0.4rem 0.7rem; border: 1px dashed var(--border); border-radius: var(--radius); overflow-wrap: anywhere }
.field .multi-select input { flex: 1 1 1.5rem; width: 1.5rem; min-width: 0 }
.field .own-words.is-typing input { flex-basis: 8rem }
.own-words .chip > :first-child { flex: 0 1 auto; min-width: 0; white-space: normal; overflow-wrap: anywhere; text-align: start }

.months { display: grid; grid-template-columns: repeat(6, 1fr); gap: 2px }
.months button { display: grid; grid-template: auto 1.1rem / 1fr; gap: 0; padding-block: 0.3rem; background: var(--panel); text-align: center }
.months button::after { content: ""; align-self: center; background: var(--primary) }
.month-common::after { height: 12px }
.month-scarce::after { height: 3px }

/* On a phone, the plate comes first. */
@media screen and (width < 760px) {
  .top-bar { gap: 0.75rem; padding-inline: 0.75rem 0.25rem }
  .top-bar h1 span { position: absolute; clip-path: inset(50%) }
  .top-bar .row > button { padding-inline: 0.5rem }
  .species-dialog footer p { flex-basis: 100%; order: -1 }
  .species-dialog footer button { padding-inline: 0.4rem; font-size: 0.9rem }
  .desk { order: -1; padding-bottom: 1.5rem }
}

@media screen and (width >= 760px) {
  .species-dialog form { grid-template-columns: 18rem minmax(0, 1fr); background: linear-gradient(to right, var(--panel) 18rem, transparent 0) }
  .identity { position: sticky; top: 0; align-self: start }
  .months { grid-template-columns: repeat(12, 1fr) }
  .workbench { grid-template: auto 1fr / 19rem minmax(0, 1fr) }
  .desk { grid-area: 1 / 2 / 3 }
}

/* A plate is as wide as its desk, so a scrollbar that came and went with the key would resize the birds. */
@media screen and (width < 1200px) {
  :root:has(.workbench) { scrollbar-gutter: stable }
}

/* With room for three columns, each scrolls by itself, so the tray is always in reach. */
@media screen and (width >= 1200px) {
  .workbench { grid-template: calc(100dvh - var(--bar-height)) / 19rem minmax(0, 1fr) 19rem }
  .workbench > * { position: relative; overflow-y: auto }
  .desk { grid-area: auto; scrollbar-gutter: stable }
}

/* A long plate runs on over several sheets, all at one width and so at one scale. */
@page { margin: 14mm }

@media print {
  :root, body { background: white }
  .top-bar, .side-panel, .desk-tools, .paper button, .paper .empty { display: none }
  .app, .paper, .placed-blocks > li { min-height: 0; background: none }
  .workbench, .desk, .paper, .placed-blocks { display: block; min-height: 0; padding: 0; box-shadow: none }
  .block, .pair-key, .strip { break-inside: avoid }
  .strip:first-child { break-after: avoid }
}
