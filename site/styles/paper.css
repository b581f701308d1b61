/* The bolting plan, on the screen and in print. */
.bolting { max-width: 58rem; margin-inline: auto }

.sheet-tools {
  margin-block: 0.5rem 1rem;

  label { display: flex; flex: 1; align-items: center; gap: 0.75rem; max-width: 30rem }
  input { flex: 1; min-width: 0 }
}

.paper {
  padding: clamp(1rem, 4vw, 2.5rem);
  border-radius: 0.25rem;
  background: #fff;
  color: #111;
  font-variant-numeric: tabular-nums;
  print-color-adjust: exact;

  > * { margin-block: 0 0.8rem }
  h2 { font-size: 1.4rem; overflow-wrap: anywhere }
  tr { --row-background: #fff }
}

.figures, .allowances {
  display: flex;
  flex-wrap: wrap;
  gap: 0.5rem 3rem;
  padding-block: 0.6rem;
  border-block: 1px solid #111;

  dt { color: var(--muted-foreground) }
  dd { margin: 0; font-size: 1.15rem; font-weight: 650 }
}

.allowances {
  column-gap: 2rem;
  padding-top: 0;
  border-top: none;

  dd { font-size: 1em }
}

.caution { display: flex; align-items: center; gap: 0.5rem; color: #9a3412; font-weight: 600 }

tbody .to-tick::before {
  content: "";
  display: inline-block;
  width: 0.8em;
  height: 0.8em;
  margin-inline-end: 0.6em;
  border: 1px solid;
}

@media print {
  :root, body { background: #fff }
  .top-bar, .sheet-tools, .shelf, .inspector { display: none }
  .table-area { display: block }
  .app, .paper { padding: 0 }
  .paper, .paper table { font-size: 8.5pt }
  .paper :is(td, th) { height: auto; padding-block: 2px }
  .paper .to-tick { white-space: nowrap }

  /* The type is smaller, so the widths that suit the screen would leave a setting too little room. */
  .paper :is(col, th) { width: auto !important }
}
