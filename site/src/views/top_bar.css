header {
  display: grid;
  grid-template-columns: auto minmax(0, 1fr) auto;
  align-items: center;
  gap: 0 2rem;
  padding-inline: 1.25rem;
  border-bottom: 1px solid var(--border);
  background: var(--background);
}

h1 {
  display: flex;
  align-items: center;
  gap: 0.55rem;
  margin: 0;
  font-size: 1.2rem;
  white-space: nowrap;
}

.logo {
  display: grid;
  place-items: center;
  width: 1.8rem;
  height: 1.8rem;
  border-radius: 0.4rem;
  background: var(--primary);
  color: var(--primary-foreground);
}

nav { min-width: 0 }
nav :global([role=tablist]) { margin: 0; border: 0; box-shadow: none }
nav :global([role=tab]) { position: relative; min-height: 3.4rem }
.done { display: flex; color: var(--good) }

.tally {
  min-width: 1.15rem;
  padding-inline: 0.25rem;
  border-radius: 1rem;
  background: var(--caution);
  color: var(--background);
  font-size: 0.72rem;
  font-weight: 700;
  line-height: 1.15rem;
}

.tally.blocking { background: var(--bad) }
.tools { display: flex; gap: 0.125rem }

@media (width < 72rem) {
  header {
    position: sticky;
    top: 0;
    z-index: 5;
    grid-template-columns: minmax(0, 1fr) auto;
    padding: 0.5rem 1rem 0;
  }

  nav { grid-area: 2 / 1 / 3 / 3 }
  nav :global([role=tab]) { min-height: 2.75rem }
}
