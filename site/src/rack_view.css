.rack { display: grid; grid-template-columns: repeat(7, 1fr); gap: 0.35rem; }

.tile {
  position: relative;
  display: grid;
  place-content: center;
  aspect-ratio: 6 / 7;
  min-width: 0;
  padding: 0;
  border-radius: 10px;
  color: var(--ink);
  background: var(--cream);
  box-shadow: 0 3px 0 #b79c78;
  user-select: none;
  touch-action: none;
  transition: translate 0.12s, opacity 0.12s;
}

.tile b { font: 700 1.6rem/1 var(--font-heading); }
.tile small { position: absolute; right: 4px; bottom: 1px; font-size: 0.68rem; color: inherit; }
.tile:enabled:hover { translate: 0 -3px; }
.tile:disabled, .tile.lifted { opacity: 0.16; }
.waiting .tile:disabled { opacity: 0.6; }

.tile.held {
  position: fixed;
  z-index: 1;
  width: 3rem;
  translate: -50% -50%;
  rotate: -6deg;
  box-shadow: 0 3px 0 #b79c78, 0 8px 16px #0008;
  pointer-events: none;
}
