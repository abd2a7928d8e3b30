.example-notice {
  display: flex;
  flex-wrap: wrap;
  align-items: center;
  justify-content: center;
  gap: 0.4rem 1rem;
  padding: 0.4rem 1rem;
  background: var(--tint);
}

.example-notice button { background: var(--card); box-shadow: 0 0 0 1px var(--border) }
p { margin: 0 }
