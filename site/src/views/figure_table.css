.figures :global(td) { padding-block: 0.3rem }
.about { display: grid; grid-template-columns: minmax(0, 12rem); line-height: 1.3 }
.about small { overflow: hidden; text-overflow: ellipsis; white-space: nowrap }

/* The width lines up the tables' tracks with the figures'. */
.verdict { display: flex; flex-wrap: wrap; gap: 0.2rem; min-width: 6rem }

.track {
  position: relative;
  min-width: 8rem;
  height: 1.5rem;
  background: linear-gradient(var(--border) 0 0) center / 100% 2px no-repeat;
}

/* The button is larger than the dot that's drawn in it, so that it's easy to press. */
.dot {
  position: absolute;
  top: 0;
  display: grid;
  place-items: center;
  width: 1.1rem;
  height: 1.5rem;
  min-height: 0;
  translate: -50%;
  color: var(--good);
}

.dot::before {
  content: "";
  box-sizing: border-box;
  width: 0.55rem;
  height: 0.55rem;
  border: 2px solid;
  border-radius: 50%;
  background: var(--background);
}

.dot.first { z-index: 1 }
.dot.first::before { width: 0.9rem; height: 0.9rem; background: currentColor }
.dot:hover::before { scale: 1.3 }
.dot.blamed { color: var(--bad) }

@container (width < 36rem) {
  .about small { display: none }
  .about { display: block }
  .track { min-width: 6rem }
  .figures :global(th) { white-space: normal }
}

@media (min-width: 40rem) {
  .figures :global(td:nth-child(2)) { width: 48% }
}
