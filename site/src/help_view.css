.help { width: min(38rem, 100vw - 1.5rem); }

header { display: flex; align-items: center; justify-content: space-between; }
h2 { font-size: 1.5rem; }
b { color: var(--gold); }

ul { padding: 0; list-style: none; }
li + li { margin-top: 0.5rem; }

.short-words { font-size: 0.8rem; word-spacing: 0.3em; color: var(--faded); }
