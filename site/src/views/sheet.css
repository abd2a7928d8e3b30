h2, h3, p { margin: 0 }
sup { color: var(--primary-text); font-size: 0.72em; font-weight: 600; line-height: 0 }

.block-kicker {
  margin-bottom: 1.25rem;
  padding-bottom: 0.6rem;
  border-bottom: 2px solid currentColor;
  color: var(--primary-text);
  font: 600 0.7rem var(--font-sans);
  letter-spacing: 0.09em;
  text-transform: uppercase;
}

.block-title { margin-bottom: 1rem; font-size: 1.65rem; line-height: 1.2 }
.block-byline { margin-bottom: 1rem; line-height: 1.65 }

.block-affiliation, .block-note {
  margin-top: 0.15rem;
  padding-left: 0.65rem;
  text-indent: -0.65rem;
  font-size: 0.86rem;
  line-height: 1.4;
}

.block-affiliation + .block-note { margin-top: 0.9rem }
.block-heading { font-size: 1.15rem }
.block-heading:not(:first-child) { margin-top: 1.5rem }
.block-body { margin-top: 0.4rem; font-size: 0.95rem }

:is(.block-note, .block-affiliation) + .block-body {
  margin-top: 1.1rem;
  padding-top: 1rem;
  border-top: 1px solid var(--border);
}
