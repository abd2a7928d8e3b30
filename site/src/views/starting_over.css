.example-notice { display: flex; flex-wrap: wrap; align-items: center; justify-content: center; gap: 0.4rem 1rem; padding: 0.4rem 1rem; background: var(--tint) }
p { margin: 0 }
