@import "stet/look";
@palette { color: #f0b354; gray: warm }

:root { --radius: 10px; --font-heading: Georgia, "Times New Roman", serif; }
html, body { margin: 0; height: 100%; overflow: hidden; }
canvas { position: fixed; inset: 0; width: 100%; height: 100%; touch-action: none; cursor: crosshair; }

.panel { border-radius: 14px; background: rgb(22 20 14 / 0.8); box-shadow: 0 4px 18px rgb(0 0 0 / 0.3); }
.sorry { position: fixed; margin: 1rem; padding: 1rem; }

/* The bars span the window, so the pointer has to pass through all but their buttons. */
header, footer { position: fixed; inset-inline: 12px; display: flex; gap: 6px; pointer-events: none; user-select: none; }
footer { bottom: 12px; flex-direction: column; align-items: center; }
button { pointer-events: auto; }

.tools { display: flex; gap: 2px; padding: 5px; }
.tools [aria-pressed="true"] { color: #241803; background: #f0b354; }

@media (max-width: 640px) {
  .tools button { flex-direction: column; gap: 2px; height: auto; padding: 5px 9px; font-size: 0.75rem; }
}
