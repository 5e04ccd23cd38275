@import "stet/look";

@palette { color: #f5b731; gray: cool }

:root {
  --font-heading: "Iowan Old Style", "Palatino Linotype", Palatino, Georgia, serif;
  --gold: #f5b731;
  --ivory: #f6ead0;
  --faded: #cdbfdc;
  --night: #1b1233;
  --hairline: rgb(246 234 208 / 0.18);
  --edge: clamp(0.5rem, 1.6vmin, 1rem);
}

body { overflow: hidden }

main { position: fixed; inset: 0; transform-origin: 0 0; outline: none; background: var(--night); color: var(--ivory); user-select: none }

.sky { display: block; width: 100%; height: 100%; touch-action: none; cursor: crosshair }

.panel {
  border: 1px solid var(--hairline);
  border-radius: 0.8rem;
  background: rgb(27 18 51 / 0.92);
}

dialog { border: 1px solid var(--hairline); border-radius: 1rem; background: var(--night); color: var(--ivory) }
dialog h2 { font: 700 1.5rem var(--font-heading) }
dialog::backdrop { background: rgb(12 6 28 / 0.45); backdrop-filter: none }

.eyebrow { color: var(--gold); font-size: 0.8rem; font-weight: 600; letter-spacing: 0.12em; text-transform: uppercase }

button:not(.primary, .plain) { border: 1px solid var(--hairline); background: #33245a; color: var(--ivory) }
button:not(.primary, .plain, :disabled):hover { background: #443278 }
