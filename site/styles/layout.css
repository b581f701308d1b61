/* Where the page's main pieces go. */
.app { max-width: 1900px; margin-inline: auto; padding: 0 1rem 2rem }

.top-bar {
  display: flex;
  flex-wrap: wrap;
  align-items: center;
  gap: 0.25rem 2rem;
  padding-block: 0.6rem;

  h1 { display: flex; align-items: center; gap: 0.6rem; margin: 0; font-size: 1.1rem }
  h1 svg { color: var(--beam) }
  .row { --gap: 0.15rem }
}

.workbench {
  display: grid;
  grid-template-columns: minmax(0, 1fr) 23.5rem;
  grid-template-rows: auto 1fr;
  align-items: start;
  gap: 0.75rem 1rem;

  > aside { display: grid; gap: 0.75rem; grid-row: span 2 }
}

@media (max-width: 1000px) {
  .workbench { grid-template-columns: minmax(0, 1fr) }
}

.table-area {
  overflow: clip;
  border: 1px solid var(--border);
  border-radius: 0.75rem;
  background: var(--card);
}
