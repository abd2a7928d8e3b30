.findings { display: grid; gap: 0.4rem; margin: 0; padding: 0; list-style: none }

li {
  display: grid;
  grid-template-columns: auto minmax(0, 1fr);
  gap: 0.5rem;
  margin: 0;
  line-height: 1.4;
  overflow-wrap: anywhere;
}

li > span { display: flex; align-items: center; height: 1.4em }
.problem > span { color: var(--bad) }
.advice > span { color: var(--caution) }

button {
  min-height: 0;
  line-height: inherit;
  text-align: start;
  white-space: normal;
  text-decoration: underline dotted #8888;
  text-underline-offset: 0.2em;
}

button:hover { text-decoration: underline }
