.authors { gap: 0.375rem }

.authors > :global(li) {
  display: grid;
  grid-template-columns: auto minmax(0, 1fr);
  gap: 0 0.25rem;
  padding: 0 0.6rem 0 0.35rem;
}

.summary {
  display: flex;
  align-items: center;
  gap: 0.5rem;
  width: 100%;
  min-height: 2.6rem;
  color: var(--muted-foreground);
  text-align: start;
}

.author-name { color: var(--foreground); font-weight: 600; overflow-wrap: anywhere }
.sign { display: inline-flex; color: var(--primary-text) }

.author-label {
  max-width: 45%;
  padding: 0.05rem 0.4rem;
  border-radius: 0.3rem;
  font-size: 0.78rem;
  overflow-wrap: break-word;
}

.lengthened { background: var(--tint); color: var(--primary-text) }
.numbers { display: flex; gap: 0.2rem; margin-inline-start: auto }
