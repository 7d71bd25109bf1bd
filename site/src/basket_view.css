p { font-size: 0.8rem; line-height: 1.25; color: var(--faded); }

.yarns > div {
  display: flex;
  flex-wrap: wrap;
  align-items: center;
  gap: 0.15rem;
  margin-top: 0.25rem;
}

.yarns p { flex: 1 1 11rem; padding-left: 0.3rem; }

.yarns button {
  width: 2.35rem;
  height: 2.35rem;
  min-height: 0;
  padding: 2px;
  border: 2px solid transparent;
  border-radius: 50%;
}

.yarns button[aria-pressed="true"] { border-color: var(--cream); background: none; }

svg { display: block; width: 100%; height: 100%; }
path { fill: none; stroke: #0005; stroke-width: 1.5; stroke-linecap: round; }

.words { display: grid; gap: 0.3rem; }
ul { display: flex; flex-wrap: wrap; gap: 0.3rem; margin: 0; padding: 2px; list-style: none; }
li { margin: 0; }

.words button {
  padding: 0.2rem 0.6rem;
  border-radius: 1rem;
  font: 700 0.8rem/1.4 var(--font-heading);
  background: hsl(var(--hue) 38% 29%);
}

.words button.hers { border-radius: 3px; }
.words button:hover { background: hsl(var(--hue) 44% 36%); }
.words small { font: 400 0.72rem var(--font-sans); color: inherit; white-space: pre; }

@media (prefers-reduced-motion: no-preference) {
  svg { animation: roll-in 0.7s ease-out; }
}

@keyframes roll-in {
  from { opacity: 0; transform: translateX(2rem) rotate(240deg); }
}
