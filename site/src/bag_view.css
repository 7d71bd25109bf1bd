/* This is kept tight, since a match on a phone has no room to spare. */
.bag { position: relative; padding-inline: 0.3rem; border-radius: 8px; text-align: center; background: #53395e; }
.bag:hover { background: #684876; }
.bag:has(:focus-visible) { outline: 2px solid var(--gold); outline-offset: -2px; }

.bag button {
  display: inline;
  min-height: 0;
  padding: 0;
  font: inherit;
  letter-spacing: 0;
  text-transform: inherit;
  text-decoration: underline;
  color: var(--cream);
  background: none;
  outline: none;
}

/* The button covers its number too. */
.bag button::after { content: ""; position: absolute; inset: 0; }

.to-come { width: min(32rem, 100vw - 1.5rem); padding: 1rem; }

header { display: flex; align-items: center; justify-content: space-between; }
h2 { font-size: 1.3rem; }
.totals { font-weight: 700; color: var(--gold); }
.with-hers { font-size: 0.85rem; line-height: 1.3; color: var(--faded); }

ul {
  display: grid;
  grid-template-columns: repeat(auto-fill, minmax(3.7rem, 1fr));
  gap: 0.4rem 0.3rem;
  padding: 0;
  list-style: none;
}

li { position: relative; display: flex; align-items: center; gap: 0.2rem; margin: 0; }
li.gone { opacity: 0.5; }

.face {
  position: relative;
  display: grid;
  place-content: center;
  flex: none;
  width: 2rem;
  height: 2rem;
  padding-right: 0.3rem;
  border-radius: 7px;
  color: var(--ink);
  background: var(--cream);
}

.face b { font: 700 1.15rem/1 var(--font-heading); }
.face small { position: absolute; right: 3px; bottom: 2px; font-size: 0.62rem; line-height: 1; color: inherit; }
.count { font-size: 0.9rem; font-weight: 700; }
.count::before { content: "×"; font-weight: 400; color: var(--faded); }

/* A phone's shorter side is at most 26rem. There, whichever layout the page has, the margins give
   way so that nothing has to be scrolled to. */
@media (max-width: 26rem), (max-height: 26rem) {
  .to-come { max-width: none; max-height: calc(100dvh - 1rem); padding: 0.75rem; }
  header { flex-wrap: nowrap; margin: 0; }
  .totals, .with-hers, ul { margin: 0.5rem 0 0; }
  h2 { font-size: 1.15rem; }
}
