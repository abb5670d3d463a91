.secret { --kind: #f2b01e; }
.exposed { --kind: #e0402c; }
.spied { --kind: #3d9df2; }

.mind { position: fixed; inset: 0.5rem 0.5rem auto; max-width: 76rem; margin: 0 auto; padding: 0.3rem 0.6rem 0.6rem; }
header { display: grid; grid-template-columns: auto 1fr auto; gap: 0 1rem; align-items: center; margin-bottom: 0.2rem; }
h2 { margin: 0; font-size: 1.3rem; }
h2 small { font-size: 0.95rem; font-style: italic; font-weight: normal; }
.doing { margin: 0; }

ol { display: grid; grid-template-columns: repeat(6, 1fr); gap: 0.35rem; margin: 0; padding: 0; list-style: none; }
li { display: grid; margin: 0; }
.unused, .memory { min-height: 4rem; padding: 0.3rem 0.45rem; border-radius: 8px; font-size: 0.78rem; line-height: 1.25; }
.unused { display: grid; place-items: center; border: 1px dashed #c5b698; color: #7c6e55; }
.memory { display: grid; grid-template: auto 1fr auto / auto 1fr; gap: 0.1rem 0.4rem; align-items: normal; background: color-mix(in srgb, var(--kind) 22%, white); }
.memory:hover { background: color-mix(in srgb, var(--kind) 36%, white); }
.memory b { grid-row: span 2; }
.memory small { color: #5c5040; font-size: 0.74rem; }
.memory .mistaken { color: #a3138c; font-weight: bold; }

progress { grid-column: span 2; width: 100%; height: 4px; }
progress::-webkit-progress-value { background: var(--kind); }
progress::-moz-progress-bar { background: var(--kind); }

.memory b, .pin-number {
  display: grid;
  place-content: center;
  width: 1.15rem;
  height: 1.15rem;
  border: 2px solid var(--kind);
  border-radius: 50%;
  color: var(--ink);
  background: white;
  font-size: 0.72rem;
  font-weight: bold;
}

/* pin_numbers.stet spaces these by their size in pixels. One at the bottom shows over the hint. */
.pin-number { position: fixed; z-index: 1; width: 18px; height: 18px; translate: -50% -50%; pointer-events: none; }

@media (max-height: 450px) {
  .unused, .memory { padding: 0.2rem 0.3rem; font-size: 0.72rem; line-height: 1.15; }
  .memory b { grid-row: auto; }
  .memory small { grid-column: span 2; font-size: inherit; }
}

@media (max-width: 700px) and (min-height: 451px) {
  header { grid-template-columns: 1fr auto; }
  .doing { grid-area: 2 / 1 / auto / span 2; }
  ol { grid-template-columns: repeat(2, 1fr); }
}
