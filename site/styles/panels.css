/* The panels of figures and settings round the table. */
.panel {
  display: grid;
  grid-template-columns: minmax(0, 1fr);
  gap: 0.7rem;
  padding: 0.9rem 1rem 1rem;
  border: 1px solid var(--border);
  border-radius: 0.75rem;
  background: var(--card);
  font-variant-numeric: tabular-nums;

  > header { display: flex; align-items: center; justify-content: space-between; gap: 0.5rem }
  h2 { margin: 0; font-size: 0.9rem }
  p { margin: 0 }
}

.difference {
  display: flex;
  flex-wrap: wrap;
  align-items: baseline;
  justify-content: space-between;
  gap: 0 0.75rem;

  strong { font-size: 2rem; line-height: 1.1; letter-spacing: -0.02em }
  span { color: var(--muted-foreground); font-size: 1rem }
}

.path {
  display: grid;
  grid-template-columns: auto 1fr;
  gap: 0 0.6rem;

  .letter { grid-row: span 2 }
  span { font-weight: 600 }
  small { color: var(--muted-foreground) }
}

.letter {
  display: grid;
  place-items: center;
  width: 1.4rem;
  height: 1.4rem;
  border-radius: 0.35rem;
  background: var(--side);
  color: light-dark(#fff, #10141a);
}

.two-fields {
  display: grid;
  grid-template-columns: repeat(2, minmax(0, 1fr));
  gap: 0.6rem;

  > input { grid-column: span 2 }
  input { min-width: 0 }
}

.advice {
  --tone: var(--muted-foreground);
  display: grid;
  gap: 0.4rem;
  padding: 0.7rem 0.8rem;
  border-radius: 0.5rem;
  background: color-mix(in srgb, var(--tone) 11%, transparent);

  &.solved { --tone: #4ade9a }
  &.short { --tone: #ffab5e }
  strong { color: var(--tone) }
}

.branches { max-height: 32rem }
.side-button + .side-button { margin-inline-start: 0.25rem }
.side-button[aria-pressed="true"] { background: var(--side); color: #10141a }
