.toolbar {
  position: fixed;
  inset: auto 0.5rem 0.6rem;
  display: grid;
  gap: 0.35rem;
  justify-items: center;
  pointer-events: none;
}

.hint {
  margin: 0;
  padding: 0.1rem 0.8rem;
  border-radius: 1rem;
  color: white;
  background: rgb(40 34 20 / 0.62);
  text-align: center;
}

.buttons { display: flex; gap: 0.15rem; padding: 0.3rem; pointer-events: auto; }
.buttons button[aria-pressed="true"] { color: white; background: var(--primary); }
.buttons hr { width: 1px; height: auto; margin: 0.3rem 0.2rem; border: 0; background: #d9ccb0; }

.key-pointer {
  position: fixed;
  width: 28px;
  height: 28px;
  border: 3px solid white;
  border-radius: 50%;
  box-shadow: 0 0 0 2px var(--ink), inset 0 0 0 2px var(--ink);
  translate: -50% -50%;
  pointer-events: none;
}

/* A phone has room only for the icons, but a screen reader still needs the words. */
@media (max-width: 760px), (pointer: coarse) and (max-width: 860px) {
  .buttons { max-width: calc(100vw - 1rem); }
  .buttons button { width: 3.1rem; min-width: 0; padding-inline: 0; flex-shrink: 1; }
  .label { position: absolute; width: 1px; overflow: hidden; clip-path: inset(50%); }
}
