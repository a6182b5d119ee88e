@import "stet/look";
@palette { color: #f0b354; gray: warm }

:root { --radius: 10px; --font-heading: Georgia, "Times New Roman", serif; }
html, body { margin: 0; height: 100%; overflow: hidden; }
canvas { position: fixed; inset: 0; width: 100%; height: 100%; touch-action: none; cursor: crosshair; }
canvas:focus-visible { outline-offset: -3px; }
main:not(.using-keys), main:not(.using-keys) canvas { outline: none; }
main:not(.using-keys) #keys, canvas:not(:focus-visible) ~ footer #keys { display: none; }

/* The parts, at their full size. Where they go in each window is under "The layouts". */

.panel { border-radius: 14px; background: rgb(22 20 14 / 0.8); box-shadow: 0 4px 18px rgb(0 0 0 / 0.3); }
.sorry { position: fixed; margin: 1rem; padding: 1rem; }

/* The bars span the window, so the pointer has to pass through all but their buttons. */
header, footer { position: fixed; inset-inline: 12px; display: flex; gap: 6px; pointer-events: none; user-select: none; }
header { top: var(--top); align-items: start; justify-content: space-between; }
footer { bottom: var(--bottom); flex-direction: column; align-items: center; }
button { pointer-events: auto; }

h1, h2, p, ul { margin: 0; }
h1, h2 { font: italic 400 1.35rem/1.2 var(--font-heading); color: #fbe9c8; }

.progress { min-width: 0; display: grid; grid-template-columns: auto auto; gap: 6px 18px; align-items: baseline; padding: 10px 16px 13px; }
.progress ul { grid-column: span 2; display: grid; grid-template-columns: repeat(4, minmax(0, 5.4rem)); gap: 12px; padding: 0; list-style: none; font-size: 0.8rem; }
.progress li { margin: 0; }
.clock { text-align: end; font-variant-numeric: tabular-nums; }
.gauge { height: 4px; margin-top: 3px; border-radius: 2px; overflow: hidden; background: rgb(255 255 255 / 0.18); }
.gauge div { height: 100%; background: #f0b354; transition: width 0.4s linear; }

.advice { padding: 4px 14px; text-align: center; }

/* Its button is on the left, so that a press that was meant for "Call it a day" misses it. */
.verdict { display: flex; flex-direction: row-reverse; flex-wrap: wrap; gap: 10px 28px; align-items: center; justify-content: center; padding: 10px 20px; }
.verdict hgroup { display: flex; gap: 18px; align-items: baseline; justify-content: space-between; }
.verdict hgroup p { color: inherit; white-space: nowrap; }
.verdict dl { display: grid; grid-template-columns: 1fr auto; gap: 0 18px; margin: 0; font-size: 0.85rem; line-height: 1.3; }
.verdict :is(dt, dd) { margin: 0; color: inherit; font: inherit; }
.verdict dd { text-align: end; font-variant-numeric: tabular-nums; }

.tools { display: flex; gap: 2px; padding: 5px; }
button[aria-pressed="true"] { color: #241803; background: #f0b354; }

/* The look gives a touch screen larger words and buttons, so there's less room between them. */
@media (pointer: coarse) {
  .tools { gap: 0; }
}

/* Its button stays put as the legend comes and goes. */
.inspector { flex: none; display: flex; flex-direction: row-reverse; align-items: start; padding: 5px; }
.legend { display: grid; grid-auto-flow: column; grid-template-rows: repeat(3, auto); gap: 0 12px; padding: 0 10px 0 6px; list-style: none; font-size: 0.8rem; }
.legend li { display: flex; gap: 5px; align-items: center; margin: 0; }
.legend li::before { content: ""; flex: none; width: 1em; height: 1em; border-radius: 2px; }
.legend .high::before { background: #e08a62; }
.legend .low::before { background: #6f8fe0; }
.legend .ready::before { background: repeating-linear-gradient(135deg, #6fe07c 0 2px, transparent 2px 4px); }
.legend .joint::before { background: linear-gradient(white 0 0) center / 3px 100% no-repeat; }
.legend .crack::before { background: repeating-linear-gradient(#ff3ce0 0 3px, transparent 3px 5px) center / 3px 100% no-repeat; }

/* The layouts

   Each window has just one of four. An upright window is one that's taller than it's wide.

     Roomy    over 800 px wide, and over 620 px high, or 920 if upright   bars above and below the path
     Low      not upright or roomy, and over 640 px wide                  the same bars, made small
     Narrow   not upright, and up to 640 px wide                          a tool's word goes under its icon
     Upright  upright, and not roomy                                      the buttons go on the lawns

   A window gets the parts above, then the small parts unless it's roomy, and then its own layout,
   which holds all of its exceptions. Each layout begins by giving these:

     --top, --bottom           how far the header and the footer are from the window's edges
     --by-width, --by-height   the largest font that the window's width, or its height, has room for

   The numbers that are marked as derived follow from the margins in src/paint/framing.stet. All the
   other limits on windows and fonts were measured, in Chromium with the Liberation typefaces, and
   gaps and padding were then trimmed to fit. After a change, test/bars.py says whether they hold. */

/* The bars grow with the browser's font as far as there's room, and never shrink below 16 px. */
:root:has(header) { font-size: min(1rem, max(16px, min(var(--by-width), var(--by-height)) * var(--by-touch, 1))); }

/* A tooltip always has room, so it goes by the browser's own font. */
.floating-panel { font-size: medium; --small: 0.814em; }

/* Roomy */
@media (width > 800px) and (((aspect-ratio >= 1) and (height > 620px)) or (height > 920px)) {
  :root {
    --top: 12px;
    --bottom: 12px;
    --by-width: 2.02vw; /* Measured: the toolbar and its margins are about 49.5 rem wide. */
    --by-height: calc(4.4vh - 10px); /* Measured: each bar has to fit beside the path. */
  }

  /* The path runs down the screen, and leaves less room at its ends than at its sides. */
  @media (aspect-ratio < 1) {
    :root { --by-height: calc(2.95vh - 10px); } /* Measured. */
  }

  @media (width <= 900px) {
    :root { --by-width: 2.2vw; } /* Measured: with less padding, the toolbar is about 45 rem. */
    .tools button { padding-inline: 9px; }
  }

  @media (pointer: coarse) {
    :root { --bottom: 6px; --by-touch: 0.88; } /* Measured: the toolbar is an eighth wider. */
    footer { gap: 3px; }
  }
}

/* The small parts, for every window that isn't roomy. */
@media (width <= 800px) or (height <= 620px) or ((aspect-ratio < 1) and (height <= 920px)) {
  header, footer { inset-inline: 4px; gap: 2px 4px; font-size: 0.75rem; line-height: 1.15; }
  footer { flex-flow: row wrap; justify-content: center; row-gap: 1px; }
  h1, h2 { font-size: 1rem; line-height: 1.1; white-space: nowrap; }
  .panel { border-radius: 10px; }
  .panel button { gap: 4px; height: auto; min-height: 0; padding: 6px 7px; border-radius: 8px; font-size: 0.75rem; line-height: 1.1; }

  .progress { gap: 2px 10px; padding: 3px 10px 6px; }
  .progress ul { grid-template-columns: repeat(4, auto); gap: 8px; font-size: 0.7rem; white-space: nowrap; }
  .progress b { display: inline-block; min-width: 2.7em; } /* Measured: this holds "100%". */
  .advice { padding: 1px 8px; }

  /* The tools have a row to themselves, so that they stay put as the advice changes. */
  footer:has(.tools)::after { content: ""; flex-basis: 100%; }
  .tools { order: 1; }
  .tools, .inspector { padding: 2px; }
  .legend { gap: 1px 8px; padding: 2px 6px; font-size: 0.7rem; }
  .verdict { flex-wrap: nowrap; gap: 14px; padding: 2px 10px 3px; }
  .verdict dl { column-gap: 8px; font-size: 0.7rem; line-height: 1.15; }
}

/* Low */
@media (aspect-ratio >= 1) and (width > 640px) and ((width <= 800px) or (height <= 620px)) {
  :root {
    --top: 4px;
    --bottom: 4px;
    --by-width: calc(3.65vw - 6px); /* Measured. */
    --by-height: 5.05vh; /* Measured. */
  }

  /* This leaves room for the hint, when it needs a row of its own. */
  @media (height <= 360px) {
    :root { --bottom: 2px; }
  }
}

/* Narrow */
@media (aspect-ratio >= 1) and (width <= 640px) {
  :root {
    --top: 4px;
    --bottom: 2px;
    --by-width: calc(3.65vw - 6px); /* Measured. */
    --by-height: 5.05vh; /* Measured. */
  }

  header { flex-wrap: wrap; }
  footer { line-height: 1.1; }
  .advice { padding-block: 0; }
  .inspector { margin-inline-start: auto; }
  .tools { flex: 1 0 100%; box-sizing: border-box; gap: 0; }
  .tools button { flex: auto; min-height: 26px; flex-direction: column; gap: 0; padding: 0; }
  .tools button { font-size: min(0.68rem, 3.1vw); } /* Measured: all nine words fit in one row. */

  /* There's no room for the legend's three rows beside the gauges, or under them, so it's a strip. */
  @media (width <= 600px) {
    :root { --top: 2px; --by-width: 4.3vw; } /* Measured. */
    .inspector { max-width: 100%; }
    .legend { display: flex; flex-wrap: wrap; }
  }

  /* Here its button still fits beside the gauges, so the strip hangs below on its own. */
  @media (400px <= width <= 600px) {
    .legend { position: absolute; top: calc(100% + 1px); right: 0; padding-block: 1px; border-radius: 8px; background: inherit; }
  }

  /* The longest verdict would overhang the window. */
  @media (width <= 360px) {
    .verdict { gap: 6px; padding-inline: 6px; }
    .verdict hgroup { gap: 8px; }
  }
}

/* Upright */
@media (aspect-ratio < 1) and ((width <= 800px) or (height <= 920px)) {
  :root {
    --top: 4px;
    --bottom: 4px;
    --by-width: min(5.3vw, var(--button) * 0.41); /* Measured: a button's longest word needs 1 / 0.41 rem. */
    --by-height: calc(3.95vh - 2.7px); /* Measured. */

    /* Derived: the window shows at least 280 by 670 cells, and the path is 180 by 480. So half its
       width is 90 / 670 of the window's height or 90 / 280 of its width, whichever is less. And the
       least room at each of its ends is 95 / 670 of the height. All three are rounded up. */
    --lawn: calc(50vw - min(13.44vh, 32.15vw));
    --end: 15vh;

    --button: clamp(48px, var(--lawn) - 30px, 68px); /* Measured. */
  }

  header { justify-content: center; }
  .panel button { flex-direction: column; gap: 1px; width: var(--button); padding: 7px 0; font-size: 0.7rem; white-space: normal; }

  .tools { position: fixed; top: 50%; right: 3px; translate: 0 -50%; flex-direction: column; gap: 0; max-height: calc(100vh - 2 * var(--end)); }
  .tools button { flex: 0 1 auto; padding-block: min(7px, 1.6vh - 5px); } /* Measured: all nine fit that height. */
  .inspector { position: fixed; top: var(--end); left: 3px; flex-direction: column; max-width: calc(var(--lawn) - 5px); }
  .legend { grid-auto-flow: row; gap: 4px; padding: 5px 3px; }
  .legend li { display: block; }
  .legend li::before { display: inline-block; margin-right: 4px; vertical-align: -1px; }
  .verdict button { position: fixed; bottom: var(--end); left: 5px; }

  /* The verdict would reach the path's end. */
  @media (height <= 470px) {
    :root { --bottom: 1px; }
    .verdict { padding-block: 1px; }
    .verdict h2 { font-size: 0.85rem; }
    .verdict dl { line-height: 1.05; }
  }
}
