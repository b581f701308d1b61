/* The panels of figures and settings round the table. */
.panel {
  display: grid;
  grid-template-columns: minmax(0, 1fr);
  gap: 0.7rem;
  padding: 0.9rem 1rem 1rem;
  border: 1px solid var(--border);
  border-radius: 0.75rem;
  background: var(--card);
  font-variant-numeric: tabular-nums;

  > header { display: flex; align-items: center; justify-content: space-between; gap: 0.5rem }
  h2 { margin: 0; font-size: 0.9rem }
  p { margin: 0 }
}

/* The slider below mustn't jump when sliding it loses a path. */
.result { min-height: 4rem }

.difference, .uncertainty {
  display: flex;
  flex-wrap: wrap;
  align-items: baseline;
  justify-content: space-between;
  gap: 0 0.75rem;

  strong { font-size: 2rem; line-height: 1.1; letter-spacing: -0.02em }
  b { font-size: 1rem; font-weight: 600 }
  span { color: var(--muted-foreground); font-size: 1rem }
}

/* Each share has a bar behind it, and the longest is the largest. */
.shares {
  columns: 9rem;
  column-gap: 0.6rem;
  margin: 0;
  padding: 0;

  li {
    display: flex;
    justify-content: space-between;
    gap: 0.5rem;
    margin: 0 0 0.2rem;
    padding: 0.1rem 0.4rem;
    border-radius: 0.25rem;
    background: linear-gradient(#35b8d830 0 0) no-repeat;
    break-inside: avoid;
  }
  b { font-weight: 600; overflow-wrap: anywhere }
  span { white-space: nowrap }
}

.path {
  display: grid;
  grid-template-columns: auto 1fr;
  gap: 0 0.6rem;

  .letter { grid-row: span 2 }
  span { font-weight: 600 }
  small { color: var(--muted-foreground) }
}

.letter {
  display: grid;
  place-items: center;
  width: 1.4rem;
  height: 1.4rem;
  border-radius: 0.35rem;
  background: var(--side);
  color: light-dark(#fff, #10141a);
}

.two-fields {
  display: grid;
  grid-template-columns: repeat(2, minmax(0, 1fr));
  gap: 0.6rem;

  input { min-width: 0 }
}

.slider {
  grid-column: span 2;
  position: relative;
  display: grid;

  input { position: relative; width: 100% }

  /* The thumb's middle stops half of its width from each end, and a range that's beyond the travel
     runs on into that room. */
  .marks { position: absolute; inset: calc(50% - 10px) 8px; overflow: clip; overflow-clip-margin: 8px }
  .marks span { position: absolute; min-width: 2px; height: 100% }
  .range { background: #b9733a }
  .clear { background: #2c7d59 }
}

.division {
  grid-column: span 2;
  display: flex;
  align-items: center;
  justify-content: space-between;

  select { width: calc(50% - 0.3rem) }
}

.advice, .search {
  --tone: var(--muted-foreground);
  display: grid;
  gap: 0.4rem;
  padding: 0.7rem 0.8rem;
  border-radius: 0.5rem;
  background: color-mix(in srgb, var(--tone) 11%, transparent);

  &.solved { --tone: #4ade9a }
  &.short { --tone: #ffab5e }
  strong { display: flex; align-items: center; gap: 0.4rem; color: var(--tone) }
  .escape { display: flex; align-items: center; gap: 0.5rem; color: #ff8f99; font-weight: 600 }
}

.branches { container: branches / inline-size }
.branches tr { outline-offset: -2px }
.branches :is(td, th) { font-size: 0.8125rem }

/* On a narrower screen the rows are cards, and a cell's padding is where its name goes. */
@media print, (width > 48rem) {
  .branches :is(td, th):not(:first-child, :last-child) { padding-inline: 0.4rem }

  /* Units go under their figures to make room. If the list is still too wide, the rest of it
     scrolls under the A and B buttons. */
  @container branches (width < 50rem) {
    .branches :is(td, th, .status) { white-space: normal }
    .branches .wrap { min-width: 5.5rem }
    .branches :is(td, th):not(:first-child, :last-child) { padding-inline: 0.25rem }
  }

  .branches :is(td, th):last-child {
    position: sticky;
    inset-inline-end: 0;
    padding-inline-start: 0.4rem;
    background: var(--row-background, var(--background));
    white-space: nowrap;
  }
}

.side-button + .side-button { margin-inline-start: 0.25rem }
.side-button[aria-pressed="true"] { background: var(--side); color: #10141a }

/* Its height is the same with and without a selection, so the table doesn't jump under a drag. */
.inspector {
  grid-column: 1 / -1;
  display: flex;
  align-items: center;
  gap: 0.75rem;
  height: 3.6rem;
  padding-inline: 1rem;
  overflow-x: auto;
  border-bottom: 1px solid var(--border);
  white-space: nowrap;
  outline-offset: -3px;

  > * { flex: none }
  > p { flex: 1; white-space: normal }
  h2, p { margin: 0; font-size: 0.875rem }
  label { display: flex; align-items: center; gap: 0.5rem }
  select { flex-shrink: 1; width: auto; min-width: 0 }
  .length { width: 7rem }
  .row { --gap: 0.35rem; max-width: 100% }
}

@media (max-width: 1340px) {
  .inspector { flex-wrap: wrap; align-content: center; gap: 0.3rem 0.75rem; height: 5.6rem }
}

@media (max-width: 600px) {
  .inspector { height: 7.5rem; padding-inline: 0.6rem }
  .inspector hgroup { display: flex; flex-direction: row; align-items: baseline; gap: 0.6rem; width: 100% }
}

@media (max-width: 500px) {
  .inspector { height: 10.75rem }
  .inspector select { flex: 1 1 7rem }
}

.help { width: min(54rem, 100vw - 2rem); max-width: none }
.help h2 { outline: none }

.arrivals {
  width: 100%;
  border-radius: 0.5rem;
  background: light-dark(#f1f3f5, #0b0e13);

  .axis { stroke: #3a4556 }
  .sweep { stroke: #fff }
  .peak { fill: color-mix(in srgb, var(--side) 30%, transparent); stroke: var(--side) }
  .wanted path { stroke: #9aa6b6; stroke-dasharray: 3 2 }
  .wanted text { fill: #9aa6b6; font-size: 10px; text-anchor: middle }
}
