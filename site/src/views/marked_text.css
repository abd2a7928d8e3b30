p { margin: 0 0 0.6rem; font-size: 0.95rem; line-height: 1.6 }
h3 { margin: 1.2rem 0 0.3rem; font-size: 1.1rem }
.skipped { color: var(--muted-foreground); font-size: 0.85rem }
.badge { font-family: var(--font-sans) }

mark {
  padding: 0.05em 0.2em;
  border-radius: 0.2em;
  background: color-mix(in srgb, currentColor 12%, transparent);
  color: var(--good);
  scroll-margin-block: 35vh;
}

mark.blamed {
  color: var(--bad);
  text-decoration: underline wavy 1px;
  text-underline-offset: 0.25em;
}

mark.shown { outline: 2px solid }
