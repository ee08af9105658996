@import "stet/look";

@palette { color: #ffab1f; gray: cool }

:root {
  --font-size: 14px;
  --green: #13a84e;
  --blue: #1672f0;
  --red: #ee2d3a;
  --black: #1b1a26;
  --amber: #ffbb45;
  --ink: #101c38;
  --faint: #b9c8e6;
}

html, body { margin: 0; height: 100%; overflow: hidden; background: var(--ink); }
main { font-variant-numeric: tabular-nums; }
canvas { position: fixed; inset: 0; width: 100%; height: 100%; touch-action: none; cursor: grab; }

/* The panels float over the map, which takes the pointer everywhere between them. */
.bar { position: fixed; inset-inline: 10px; display: flex; flex-wrap: wrap; gap: 6px; pointer-events: none; }
header.bar { top: 10px; }
footer.bar { bottom: 10px; align-items: end; justify-content: space-between; }

.panel {
  margin: 0;
  padding: 8px 12px;
  border-radius: 12px;
  color: white;
  background: rgb(14 27 58 / 0.84);
  line-height: 1.25;
  pointer-events: auto;
}
.panel p { margin: 0; }
.panel small, .panel dt { color: var(--faint); font-size: 11px; }
.buttons { display: flex; align-items: center; gap: 2px; }
.buttons button { color: white; }
.buttons button[aria-pressed="true"] { color: var(--ink); background: white; }
.trouble, .panel .trouble dt, .panel small.trouble { color: var(--amber); }
.no-gpu { position: fixed; inset: 45% 1rem auto; color: white; text-align: center; }

.clock { display: grid; grid-template-columns: 1fr auto; align-items: baseline; gap: 4px 12px; }
.clock h1 { margin: 0; font: italic 700 17px Georgia, serif; }
.clock time { margin-right: 5px; font-size: 24px; font-weight: 700; }
.clock .buttons { grid-column: 1 / -1; justify-content: space-between; }

.tally { display: grid; grid-template-columns: repeat(4, minmax(54px, 1fr)); gap: 2px 8px; }
.tally dd { margin: 0; font-weight: 600; }
.tally .nobody dd { opacity: 0.5; }
