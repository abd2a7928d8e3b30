.question { padding: 0; overflow: hidden }

.question > header {
  display: flex;
  align-items: center;
  justify-content: space-between;
  gap: 0.75rem;
  margin: 0;
  padding: 0.6rem 1rem;
  background: var(--caution-tint);
}

.question h3 { margin: 0; font-size: 1.05rem }
.question button { flex: none }

.candidate {
  display: flex;
  flex-wrap: wrap;
  align-items: center;
  justify-content: end;
  gap: 0.5rem 0.75rem;
  padding: 0.65rem 1rem;
  border-top: 1px solid var(--border);
}

.institution { display: grid; flex: 1 1 14rem; overflow-wrap: anywhere }

mark {
  padding: 0 0.1em;
  background: var(--caution-tint);
  color: inherit;
  box-shadow: 0 2px var(--caution);
}
