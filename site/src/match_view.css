.scoreboard { grid-template-columns: auto auto auto; justify-content: space-between; }
.scoreboard small { font: 400 0.8rem var(--font-sans); color: var(--faded); }
.scoreboard .next dt { color: var(--gold); text-decoration: underline dashed; text-underline-offset: 3px; }
