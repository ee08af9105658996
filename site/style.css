@import "stet/look";

@palette { color: #ffab1f; gray: cool }

:root {
  --font-size: 14px;
  --green: #13a84e;
  --blue: #1672f0;
  --red: #ee2d3a;
  --black: #1b1a26;
  --amber: #ffbb45;
  --ink: #101c38;
  --faint: #b9c8e6;
}

html, body { margin: 0; height: 100%; overflow: hidden; background: var(--ink); }
main { font-variant-numeric: tabular-nums; }
canvas { position: fixed; inset: 0; width: 100%; height: 100%; touch-action: none; cursor: grab; }

/* The panels float over the map, which takes the pointer everywhere between them. */
.bar { position: fixed; z-index: 1; inset-inline: 10px; display: flex; flex-wrap: wrap; gap: 6px; pointer-events: none; }
header.bar { top: 10px; }
footer.bar { bottom: 10px; align-items: end; justify-content: space-between; }
footer.to-left { flex-flow: column-reverse nowrap; align-items: start; }

.panel {
  margin: 0;
  padding: 8px 12px;
  border-radius: 12px;
  color: white;
  background: rgb(14 27 58 / 0.88);
  line-height: 1.25;
  pointer-events: auto;
}
.panel p { margin: 0; }
.panel small, .panel dt { color: var(--faint); font-size: 11px; }
.buttons { display: flex; align-items: center; gap: 2px; }
.buttons button { color: white; }
.buttons button[aria-pressed="true"] { color: var(--ink); background: white; }
.trouble, .panel .trouble dt, .panel small.trouble { color: var(--amber); }
.no-gpu { position: fixed; inset: 45% 1rem auto; color: white; text-align: center; }

.clock { display: grid; grid-template-columns: 1fr auto; align-items: baseline; gap: 4px 12px; }
.clock h1 { margin: 0; font: italic 700 17px Georgia, serif; }
.clock time { margin-right: 5px; font-size: 24px; font-weight: 700; }
.clock .buttons { grid-column: 1 / -1; flex-wrap: wrap; justify-content: space-between; }
.clock button:not(.icon) { padding-inline: 8px; }

/* This keeps its width whatever it says, so that a second click can't land on its neighbor. */
.clock .to-evening { display: grid; align-content: center; justify-items: center; gap: 0; }
.clock .to-evening::after { content: "Play to evening"; height: 0; visibility: hidden; }

.tally { display: grid; grid-template-columns: repeat(4, minmax(54px, 1fr)); gap: 2px 8px; }
.tally dd { margin: 0; font-weight: 600; }
.tally .nobody dd { opacity: 0.5; }

.green { --grade: var(--green); --sign: #0a7f39; }
.blue { --grade: var(--blue); --sign: #0f62d4; }
.red { --grade: var(--red); --sign: #d41e2b; }
.black { --grade: var(--black); --sign: var(--black); }
.graded::before {
  content: "";
  display: inline-block;
  width: 11px;
  height: 11px;
  margin-right: 5px;
  border: 1.5px solid white;
  border-radius: 50%;
  background: var(--grade);
}

.abilities { display: flex; gap: 6px; margin-left: auto; }
.ability { display: grid; gap: 2px; justify-content: stretch; padding-inline: 10px; font-size: 13px; white-space: nowrap; }
.ability[aria-pressed="true"] { box-shadow: inset 0 0 0 2px white; }
.share { height: 4px; overflow: hidden; border-radius: 2px; background: rgb(255 255 255 / 0.2); }
.share span { display: block; height: 100%; background: white; }

/* The pointer goes through a sign to the map, so that a line can be drawn from under one. */
.sign {
  position: fixed;
  display: flex;
  align-items: center;
  gap: 3px;
  width: auto;
  padding: 2px 6px;
  translate: -50% calc(-100% - 6px);
  border: 1.5px solid white;
  border-radius: 6px;
  color: white;
  background: var(--sign);
  box-shadow: 0 1px 4px rgb(16 28 56 / 0.45);
  font-size: 11px;
  font-weight: 700;
  line-height: 1.2;
  white-space: nowrap;
  pointer-events: none;
}
.sign::after { content: ""; position: absolute; top: 100%; left: 50%; translate: -50%; border: 5px solid transparent; border-top-color: white; }
.sign.soon { color: var(--ink); background: #ffe14d; }
.sign.passed { background: #49536e; opacity: 0.6; text-decoration: line-through; }
.sign.flagged { color: var(--ink); background: #ff8a2b; }

/* map/labels.stet gives a name its size, so it can't spread over a sign whatever the font. */
.lift-name {
  position: fixed;
  overflow: hidden;
  border-radius: 8px;
  color: var(--ink);
  background: rgb(255 255 255 / 0.85);
  box-shadow: 0 0 2px rgb(16 28 56 / 0.6);
  font-size: 11px;
  font-weight: 600;
  line-height: 16px;
  text-align: center;
  text-overflow: ellipsis;
  white-space: nowrap;
  pointer-events: none;
}

canvas.drawing { cursor: crosshair; }
.toolbar { width: min-content; }
.toolbar .hint { min-height: 2.5em; margin-bottom: 6px; font-size: 13px; }
.toolbar button:not(.icon) { padding-inline: 9px; }
.toasts { --toasts-inset: auto auto 7.5rem 10px; }

.inspector { display: grid; grid-auto-rows: max-content; gap: 6px; width: 310px; max-height: calc(100dvh - 130px); margin-bottom: 40px; padding-bottom: 12px; overflow-y: auto; background: rgb(14 27 58 / 0.96); font-size: 13px; }
.to-left .inspector { margin-bottom: 0; }
.inspector header { display: flex; align-items: center; justify-content: space-between; margin-bottom: -6px; }
.inspector h2 { margin: 0; font-size: 16px; }
.departures { display: grid; grid-template-columns: 1fr auto; gap: 3px; margin: 0; }
.panel .departures dt { color: white; font-size: inherit; }
.departures dd { margin: 0; font-weight: 700; text-align: right; }
.highlights { display: grid; grid-template-columns: 1fr 1fr; gap: 8px; margin: 4px 0 0; }
.highlights dd { margin: 0; font-size: 16px; font-weight: 700; }
.onward { display: flex; flex-wrap: wrap; gap: 4px; }
.waits { margin: 0; }
.waits figcaption { margin: 0; color: var(--faint); font-size: 11px; }
.waits dl { display: flex; flex-wrap: wrap; align-items: end; gap: 6px 5px; margin: 4px 0 0; text-align: center; }
.waits dl div { display: flex; flex-direction: column-reverse; min-width: 26px; }
.panel .waits dt { font-size: 10px; }
.waits dd { margin: 0; font-size: 11px; font-weight: 600; }
.waits dd span { display: block; margin: 1px 2px; border-bottom: 1px solid var(--faint); border-radius: 2px 2px 0 0; background: var(--amber); }
.settings { display: grid; grid-template-columns: minmax(0, 1fr) auto; align-items: center; gap: 6px 10px; }
.inspector select { font-size: inherit; }
.inspector:has(table) { width: 390px; }
.inspector :is(table, thead, tr, th, td, div) { --row-background: transparent; background: none; }
.inspector :is(th, td) { height: auto; padding: 4px 6px; font-size: 12px; white-space: nowrap; }

.inspector.report { grid-template-rows: auto minmax(0, 1fr); width: min(650px, 100%); max-height: max(100dvh - 150px, 200px); }
.report .pages { margin-top: 4px; overflow-y: auto; scrollbar-width: thin; }
.report h3 { margin: 6px 0 0; font-size: 14px; }
.report .guests tbody tr:last-child > * { font-weight: 700; }
.report :is(th, td) { padding-inline: 4px; }
.report .row-link { font-size: inherit; text-decoration: underline; text-underline-offset: 2px; }
.panel .change { font-weight: 400; }
.guests .change { display: block; }
.lifts .change { display: inline-block; min-width: 6em; text-align: left; }
.panel .mark { color: var(--amber); }

.asleep .sign { opacity: 0.4; transition: opacity 2s; }
.asleep .sign.passed { opacity: 0.25; }
.signs.floodlit .sign { opacity: 1; text-decoration: none; transition: none; }

/* The report goes above the toolbar once there's no room beside it. */
@media (max-width: 1199px) {
  footer.bar:has(.report) { flex-flow: column-reverse nowrap; align-items: start; }
  .inspector.report { max-height: max(100dvh - 210px, 200px); margin: 0; }
}

@media (max-width: 1100px) {
  .inspector.report { max-height: max(100dvh - 300px, 200px); }
  header.bar > * { flex: 1 1 auto; }
  .abilities { display: grid; grid-template-columns: repeat(4, 1fr); }
}

/* This is where a data table's rows become cards. Each figure goes under its own heading. */
@media (max-width: 48rem) {
  .report tbody tr { display: flex; flex-flow: row wrap; gap: 2px 0; padding: 6px 0; }
  .report tbody tr > * { flex: 0 0 25%; min-height: 0; padding: 0; line-height: 1.25; text-align: left; white-space: normal; }
  .report .lifts tbody tr > * { flex: 1 0 auto; }
  .report .pages tbody tr > :first-child { flex: 0 0 100%; font-size: 13px; }
  .report tbody tr > :not(:first-child)::before { display: block; float: none; width: auto; margin: 0; padding: 0; color: var(--faint); font-size: 11px; font-weight: 400; }
  .report .change { display: block; }
}

@media (max-width: 660px) {
  .toolbar button:not(.icon) { gap: 4px; padding-inline: 3px; font-size: 13px; }
  .inspector.report { max-height: max(100dvh - 360px, 200px); }
}

@media (max-width: 560px) {
  canvas { height: calc(100% - 120px); }
  .tally { grid-template-columns: repeat(8, auto); gap: 4px; padding-inline: 8px; font-size: 11px; }
  .abilities { grid-template-columns: repeat(4, auto); gap: 4px; }
  .ability { align-content: start; padding-inline: 5px; font-size: 10px; }
  .ability small { white-space: normal; }
  .tally dt, .ability small { font-size: 9px; }
  footer.bar { flex-flow: column-reverse nowrap; }
  .toolbar, .inspector, .inspector:has(table) { width: 100%; margin: 0; }
  .toolbar .buttons { flex-wrap: wrap; justify-content: space-between; }
  .toolbar button:not(.icon) { flex: 1 0 19%; }
  .zoom { display: none; }
}
