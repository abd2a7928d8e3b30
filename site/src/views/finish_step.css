.standing h3 {
  display: flex;
  align-items: center;
  gap: 0.5rem;
  font-family: var(--font-heading);
  font-size: 1.3rem;
}

.record-file > * { margin: 0 }
.ready { border-color: var(--good); background: color-mix(in srgb, var(--good) 8%, var(--card)) }
.ready h3 { color: var(--good) }
