@import "stet/look";
@palette { color: #2f6fb0; gray: warm }

:root {
  --font-heading: "Iowan Old Style", "Palatino Linotype", Palatino, Georgia, "Liberation Serif", serif;
  --font-size: 14px;
  --radius: 10px;
  --ink: #3a2a1e;
}

html, body { margin: 0; height: 100%; overflow: hidden; background: #7d9148; }

/* A finger may scroll, but no pinch enlarges the page, which would push the buttons out of view. */
*, ::backdrop { touch-action: pan-x pan-y; }
canvas { position: fixed; inset: 0; width: 100%; height: 100%; touch-action: none; }

/* A scroll that one finger began stops when a second lands. */
.pinching :is(.story, .believers, dialog) { overflow: hidden !important; }

h1, h2 { font-family: var(--font-heading); }

.paper {
  padding: 0.6rem 0.9rem;
  border-radius: 14px;
  color: var(--ink);
  background: rgb(255 249 235 / 0.93);
  box-shadow: 0 2px 12px rgb(50 35 10 / 0.25);
}

.no-gpu { position: fixed; top: 50%; left: 50%; translate: -50% -50%; }

dialog { width: 44rem; max-width: calc(100vw - 1rem); color: var(--ink); background: #fff9eb; }
dialog h2 { font-size: 1.5rem; }
dl.shortcuts { display: block; columns: 16rem; column-gap: 2rem; }
