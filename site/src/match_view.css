.scoreboard { grid-template-columns: auto auto auto; justify-content: space-between; }
.scoreboard small { font: 400 0.8rem var(--font-sans); color: var(--faded); }
.scoreboard .next dt { color: var(--gold); text-decoration: underline dashed; text-underline-offset: 3px; }

.challenge { flex: none; border: 2px dashed var(--thread); color: var(--cream); background: #3a2742; }
.challenge:hover { background: #53395e; }

.levels { width: min(26rem, 100vw - 1.5rem); }
.levels div { display: grid; grid-template-columns: 6rem 1fr; align-items: center; gap: 0.8rem; }

.outcome { display: grid; gap: 0.3rem; padding-block: 0; line-height: 1.3; }
.outcome h3, .outcome p { margin: 0; }
.sum small { display: block; font-size: 0.85rem; color: var(--faded); }
