.trail {
  position: fixed;
  inset: 0.5rem 0.5rem auto;
  display: grid;
  grid-template: auto minmax(0, 1fr) / 2fr 3fr;
  gap: 0 0.8rem;
  max-width: 50rem;
  max-height: min(50dvh - 1rem, 15rem);
  margin: 0 auto;
  padding: 0.3rem 0.6rem 0.5rem;
  font-size: 0.85rem;
  line-height: 1.3;
}

header { grid-column: 1 / -1; display: flex; justify-content: space-between; align-items: center; }
h2 { margin: 0; font-size: 1.3rem; }
h3, p, ol, li { margin: 0; padding: 0; font-size: inherit; list-style: none; }

.believers, .story { overflow-y: auto; overscroll-behavior: contain; }
.believers div { display: flex; flex-wrap: wrap; gap: 0.2rem; align-items: center; margin-bottom: 0.3rem; }
.believers h3 { margin-right: 0.2rem; }
.believers button { width: auto; padding: 0.2rem 0.45rem; border-radius: 1rem; background: #fbe3a4; }
.believers [aria-label="Mistaken"] button { background: #fbd3f4; }
.believers button:hover { text-decoration: underline; }
.believers p { margin-bottom: 0.3rem; color: #74664f; }

.story { padding: 0.2rem 0.5rem; border-radius: 8px; background: rgb(255 255 255 / 0.7); }
.story h3 { color: #74664f; font-style: italic; }
.story ol + h3 { margin-top: 0.3rem; }

/* name_tags.stet spaces these by their size in pixels. */
.name-tag {
  position: fixed;
  padding: 0 5px;
  border-radius: 8px;
  color: var(--ink);
  background: rgb(255 249 235 / 0.9);
  font-size: 11px;
  font-weight: bold;
  line-height: 16px;
  translate: -50% 0;
  pointer-events: none;
}

@media (max-width: 700px) and (min-height: 451px) {
  .trail { grid-template: auto minmax(0, auto) minmax(0, 1fr) / 1fr; max-height: calc(50dvh - 1rem); }
  .believers { max-height: 20dvh; }
}
