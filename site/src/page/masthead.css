.masthead {
  position: fixed;
  top: 0.5rem;
  left: 0.5rem;
  display: grid;
  grid-template-columns: auto auto;
  gap: 0.1rem 1rem;
  align-items: baseline;
  max-width: calc(100vw - 1rem);
  pointer-events: none;
}

h1 { margin: 0; font-size: clamp(1.1rem, 4.5vw, 1.4rem); }
.date { margin: 0; font-style: italic; text-align: right; }

ul, li { margin: 0; list-style: none; }
.totals { grid-column: span 2; display: flex; flex-wrap: wrap; gap: 0 0.6rem; justify-content: space-between; padding: 0; font-size: 0.8rem; }

.gossip { position: fixed; top: 0.5rem; right: 0.5rem; width: 21rem; font-size: 0.82rem; }
.gossip li { animation: arrive 0.5s; }
.gossip li + li { color: #74664f; }
.gossip button:hover { text-decoration: underline; }

@keyframes arrive { from { opacity: 0; } }
@media (max-width: 800px) { .gossip { display: none; } }
