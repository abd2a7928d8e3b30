.role-grid {
  max-height: max(24rem, 100dvh - 13rem);
  border: 1px solid var(--border);
  border-radius: var(--radius);
}

/* The package's narrowest column is too wide for fourteen to be seen at once. */
.role-grid :global(table) {
  width: 100% !important;
  min-width: 0 !important;
  table-layout: auto !important;
}

.role-grid :global(col) { width: auto !important }

.role-grid :global(td:nth-child(even)), th:nth-child(even) {
  background-image: linear-gradient(#8881 0 0);
}

.role-grid :global(td) { height: auto; padding: 0.4rem 0.25rem; text-align: center }

.role-grid :global(td:first-child) {
  max-width: 40cqi;
  padding-inline: 0.6rem;
  text-align: start;
  white-space: nowrap;
}

th:first-child { padding: 0.6rem }
th { vertical-align: bottom }
th.role { padding: 0.6rem 0; text-align: center }

/* Fourteen headings only fit if they're turned on their sides. */
th.role span {
  display: inline-block;
  writing-mode: vertical-rl;
  rotate: 180deg;
  white-space: nowrap;
}

input { margin: 0; vertical-align: middle }
