@import "stet/look";
@palette { color: #f0b354; gray: warm }

:root { --radius: 10px; --font-heading: Georgia, "Times New Roman", serif; }
html, body { margin: 0; height: 100%; overflow: hidden; }
canvas { position: fixed; inset: 0; width: 100%; height: 100%; touch-action: none; cursor: crosshair; }
canvas:focus-visible { outline-offset: -3px; }
canvas:not(:focus-visible) ~ footer #keys { display: none; }

.panel { border-radius: 14px; background: rgb(22 20 14 / 0.8); box-shadow: 0 4px 18px rgb(0 0 0 / 0.3); }
.sorry { position: fixed; margin: 1rem; padding: 1rem; }

/* The bars span the window, so the pointer has to pass through all but their buttons. */
header, footer { position: fixed; inset-inline: 12px; display: flex; gap: 6px; pointer-events: none; user-select: none; }
header { top: 12px; align-items: start; justify-content: space-between; }
footer { bottom: 12px; flex-direction: column; align-items: center; }
button { pointer-events: auto; }

h1, h2, p, ul { margin: 0; }
h1, h2 { font: italic 400 1.35rem/1.2 var(--font-heading); color: #fbe9c8; }

.progress { min-width: 0; display: grid; grid-template-columns: auto auto; gap: 6px 18px; align-items: baseline; padding: 10px 16px 13px; }
.progress ul { grid-column: span 2; display: grid; grid-template-columns: repeat(4, minmax(0, 5.4rem)); gap: 12px; padding: 0; list-style: none; font-size: 0.8rem; }
.progress li { margin: 0; }
.clock { text-align: end; font-variant-numeric: tabular-nums; }
.gauge { height: 4px; margin-top: 3px; border-radius: 2px; overflow: hidden; background: rgb(255 255 255 / 0.18); }
.gauge div { height: 100%; background: #f0b354; transition: width 0.4s linear; }

.advice { padding: 4px 14px; text-align: center; }

/* Its button is on the left, so that a press that was meant for "Call it a day" misses it. */
.verdict { display: flex; flex-direction: row-reverse; flex-wrap: wrap; gap: 10px 28px; align-items: center; justify-content: center; padding: 10px 20px; }
.verdict hgroup { display: flex; gap: 18px; align-items: baseline; justify-content: space-between; }
.verdict hgroup p { color: inherit; white-space: nowrap; }
.verdict dl { display: grid; grid-template-columns: 1fr auto; gap: 0 18px; margin: 0; font-size: 0.85rem; line-height: 1.3; }
.verdict :is(dt, dd) { margin: 0; color: inherit; font: inherit; }
.verdict dd { text-align: end; font-variant-numeric: tabular-nums; }

.tools { display: flex; gap: 2px; padding: 5px; }
button[aria-pressed="true"] { color: #241803; background: #f0b354; }

/* Its button stays put as the legend comes and goes. */
.inspector { flex: none; display: flex; flex-direction: row-reverse; align-items: start; padding: 5px; }
.legend { display: grid; grid-auto-flow: column; grid-template-rows: repeat(3, auto); gap: 0 12px; padding: 0 10px 0 6px; list-style: none; font-size: 0.8rem; }
.legend li { display: flex; gap: 5px; align-items: center; margin: 0; }
.legend li::before { content: ""; flex: none; width: 1em; height: 1em; border-radius: 2px; }
.legend .high::before { background: #e08a62; }
.legend .low::before { background: #6f8fe0; }
.legend .ready::before { background: repeating-linear-gradient(135deg, #6fe07c 0 2px, transparent 2px 4px); }
.legend .joint::before { background: linear-gradient(white 0 0) center / 3px 100% no-repeat; }
.legend .crack::before { background: repeating-linear-gradient(#ff3ce0 0 3px, transparent 3px 5px) center / 3px 100% no-repeat; }

@media (max-width: 640px) {
  .tools button { flex-direction: column; gap: 2px; height: auto; padding: 5px 9px; font-size: 0.75rem; }
}

/* On a phone that's held sideways, each bar is one row, so that it stays off the path. */
@media (max-height: 500px) and (min-width: 641px) {
  .progress { display: flex; padding-block: 5px 8px; }
  footer { flex-direction: row; justify-content: center; font-size: 0.8rem; }
}
