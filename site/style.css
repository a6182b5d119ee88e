@import "stet/look";
@palette { color: #f0b354; gray: warm }

:root { --radius: 10px; --font-heading: Georgia, "Times New Roman", serif; }
html, body { margin: 0; height: 100%; overflow: hidden; }
canvas { position: fixed; inset: 0; width: 100%; height: 100%; touch-action: none; cursor: crosshair; }
canvas:focus-visible { outline-offset: -3px; }
main:not(.using-keys), main:not(.using-keys) canvas { outline: none; }
main:not(.using-keys) #keys, canvas:not(:focus-visible) ~ footer #keys { display: none; }

/* The bars grow with the browser's font, but only up to `--room`, the largest font that they fit
   with. Each layout below works that out from the window, and test/bars.py checks its numbers. */
:root { --room: calc(min(var(--by-width), var(--by-height)) * var(--by-touch, 1)); --by-width: 2.02vw; --by-height: calc(4.4vh - 10px); }
:root:has(header) { font-size: min(1rem, max(16px, var(--room))); }

/* A tooltip always has room, so it goes by the browser's own font. */
.floating-panel { font-size: medium; --small: 0.814em; }

.panel { border-radius: 14px; background: rgb(22 20 14 / 0.8); box-shadow: 0 4px 18px rgb(0 0 0 / 0.3); }
.sorry { position: fixed; margin: 1rem; padding: 1rem; }

/* The bars span the window, so the pointer has to pass through all but their buttons. */
header, footer { position: fixed; inset-inline: 12px; display: flex; gap: 6px; pointer-events: none; user-select: none; }
header { top: 12px; align-items: start; justify-content: space-between; }
footer { bottom: 12px; flex-direction: column; align-items: center; }
button { pointer-events: auto; }

h1, h2, p, ul { margin: 0; }
h1, h2 { font: italic 400 1.35rem/1.2 var(--font-heading); color: #fbe9c8; }

.progress { min-width: 0; display: grid; grid-template-columns: auto auto; gap: 6px 18px; align-items: baseline; padding: 10px 16px 13px; }
.progress ul { grid-column: span 2; display: grid; grid-template-columns: repeat(4, minmax(0, 5.4rem)); gap: 12px; padding: 0; list-style: none; font-size: 0.8rem; }
.progress li { margin: 0; }
.clock { text-align: end; font-variant-numeric: tabular-nums; }
.gauge { height: 4px; margin-top: 3px; border-radius: 2px; overflow: hidden; background: rgb(255 255 255 / 0.18); }
.gauge div { height: 100%; background: #f0b354; transition: width 0.4s linear; }

.advice { padding: 4px 14px; text-align: center; }

/* Its button is on the left, so that a press that was meant for "Call it a day" misses it. */
.verdict { display: flex; flex-direction: row-reverse; flex-wrap: wrap; gap: 10px 28px; align-items: center; justify-content: center; padding: 10px 20px; }
.verdict hgroup { display: flex; gap: 18px; align-items: baseline; justify-content: space-between; }
.verdict hgroup p { color: inherit; white-space: nowrap; }
.verdict dl { display: grid; grid-template-columns: 1fr auto; gap: 0 18px; margin: 0; font-size: 0.85rem; line-height: 1.3; }
.verdict :is(dt, dd) { margin: 0; color: inherit; font: inherit; }
.verdict dd { text-align: end; font-variant-numeric: tabular-nums; }

.tools { display: flex; gap: 2px; padding: 5px; }
button[aria-pressed="true"] { color: #241803; background: #f0b354; }

/* Its button stays put as the legend comes and goes. */
.inspector { flex: none; display: flex; flex-direction: row-reverse; align-items: start; padding: 5px; }
.legend { display: grid; grid-auto-flow: column; grid-template-rows: repeat(3, auto); gap: 0 12px; padding: 0 10px 0 6px; list-style: none; font-size: 0.8rem; }
.legend li { display: flex; gap: 5px; align-items: center; margin: 0; }
.legend li::before { content: ""; flex: none; width: 1em; height: 1em; border-radius: 2px; }
.legend .high::before { background: #e08a62; }
.legend .low::before { background: #6f8fe0; }
.legend .ready::before { background: repeating-linear-gradient(135deg, #6fe07c 0 2px, transparent 2px 4px); }
.legend .joint::before { background: linear-gradient(white 0 0) center / 3px 100% no-repeat; }
.legend .crack::before { background: repeating-linear-gradient(#ff3ce0 0 3px, transparent 3px 5px) center / 3px 100% no-repeat; }

@media (aspect-ratio < 1) {
  :root { --by-height: calc(2.95vh - 10px); }
}

@media (max-width: 900px) {
  :root { --by-width: 2.2vw; }
  .tools button { padding-inline: 9px; }
}

/* The look gives a touch screen larger words and buttons, so there's less room around them. */
@media (pointer: coarse) {
  :root { --by-touch: 0.88; }
  footer { bottom: 6px; gap: 3px; }
  .tools { gap: 0; }
}

/* In a small window the bars shrink, to stay within the margins that framing.stet leaves. */
@media (max-width: 800px) or (max-height: 620px) or ((aspect-ratio < 1) and (max-height: 920px)) {
  :root { --by-width: calc(3.65vw - 6px); --by-height: 5.05vh; --by-touch: 1; }
  header, footer { inset-inline: 4px; gap: 2px 4px; font-size: 0.75rem; line-height: 1.15; }
  header { top: 4px; }
  footer { bottom: 4px; flex-flow: row wrap; justify-content: center; row-gap: 1px; }
  h1, h2 { font-size: 1rem; line-height: 1.1; white-space: nowrap; }
  .panel { border-radius: 10px; }
  .panel button { gap: 4px; height: auto; min-height: 0; padding: 6px 7px; border-radius: 8px; font-size: 0.75rem; line-height: 1.1; }

  .progress { gap: 2px 10px; padding: 3px 10px 6px; }
  .progress ul { grid-template-columns: repeat(4, auto); gap: 8px; font-size: 0.7rem; white-space: nowrap; }
  .progress b { display: inline-block; min-width: 2.7em; }
  .advice { padding: 1px 8px; }

  /* The tools have a row to themselves, so that they stay put as the advice changes. */
  footer:has(.tools)::after { content: ""; flex-basis: 100%; }
  .tools { order: 1; }
  .tools, .inspector { padding: 2px; }
  .legend { gap: 1px 8px; padding: 2px 6px; font-size: 0.7rem; }
  .verdict { flex-wrap: nowrap; gap: 14px; padding: 2px 10px 3px; }
  .verdict dl { column-gap: 8px; font-size: 0.7rem; line-height: 1.15; }
}

@media (max-height: 360px) {
  footer { bottom: 2px; }
}

@media (max-width: 640px) and (aspect-ratio >= 1) {
  header { flex-wrap: wrap; }
  footer { bottom: 2px; line-height: 1.1; }
  .advice { padding-block: 0; }
  .inspector { margin-inline-start: auto; }
  .tools { flex: 1 0 100%; box-sizing: border-box; gap: 0; }
  .tools button { flex: auto; min-height: 26px; flex-direction: column; gap: 0; padding: 0; font-size: min(0.68rem, 3.1vw); }
}

/* There's no room for the legend's three rows beside the gauges, or under them, so it's a strip. */
@media (max-width: 600px) and (aspect-ratio >= 1) {
  :root { --by-width: 4.3vw; }
  header { top: 2px; }
  .inspector { max-width: 100%; }
  .legend { display: flex; flex-wrap: wrap; }
}

@media (400px <= width <= 600px) and (aspect-ratio >= 1) {
  .legend { position: absolute; top: calc(100% + 1px); right: 0; padding-block: 1px; border-radius: 8px; background: inherit; }
}

@media (max-width: 360px) and (aspect-ratio >= 1) {
  .verdict { gap: 6px; padding-inline: 6px; }
  .verdict hgroup { gap: 8px; }
}

/* When the path runs down the screen there's little room at its ends, so the buttons go on the lawns. */
@media (aspect-ratio < 1) and ((max-width: 800px) or (max-height: 920px)) {
  :root { --lawn: calc(50vw - min(13.44vh, 32.15vw)); --button: clamp(48px, var(--lawn) - 30px, 68px); }
  :root { --by-width: min(5.3vw, var(--button) * 0.41); --by-height: calc(3.95vh - 2.7px); }
  header { justify-content: center; }
  .panel button { flex-direction: column; gap: 1px; width: var(--button); padding: 7px 0; font-size: 0.7rem; white-space: normal; }

  .tools { position: fixed; top: 50%; right: 3px; translate: 0 -50%; flex-direction: column; gap: 0; max-height: 70vh; }
  .tools button { flex: 0 1 auto; padding-block: min(7px, 1.6vh - 5px); }
  .inspector { position: fixed; top: 15vh; left: 3px; flex-direction: column; max-width: calc(var(--lawn) - 5px); }
  .legend { grid-auto-flow: row; gap: 4px; padding: 5px 3px; }
  .legend li { display: block; }
  .legend li::before { display: inline-block; margin-right: 4px; vertical-align: -1px; }
  .verdict button { position: fixed; bottom: 15vh; left: 5px; }
}

@media (aspect-ratio < 1) and (max-height: 470px) {
  footer { bottom: 1px; }
  .verdict { padding-block: 1px; }
  .verdict h2 { font-size: 0.85rem; }
  .verdict dl { line-height: 1.05; }
}
