.editor {
  grid-column: 1 / -1;
  display: grid;
  grid-template-columns: minmax(0, 1fr);
  gap: 1rem;
  padding: 1rem 0.5rem 0.75rem 0.75rem;
  border-top: 1px solid var(--border);
}

.row { column-gap: 1.25rem }
fieldset { display: block; min-width: 0 }
.affiliations { margin: 0; padding: 0; list-style: none }
.affiliations li { display: flex; align-items: center; gap: 0.5rem; margin-bottom: 0.4rem }
.name { flex: 1; overflow-wrap: anywhere }
