/* Where the page's main pieces go. */

/* On a wide screen, the table stops growing once it fills the window's height. */
.app { max-width: max(90rem, 160vh + 9rem); margin-inline: auto; padding: 0 1rem 2rem }

.top-bar {
  display: flex;
  flex-wrap: wrap;
  align-items: center;
  gap: 0.25rem 2rem;
  padding-block: 0.6rem;

  h1 { display: flex; align-items: center; gap: 0.6rem; margin: 0; font-size: 1.1rem }
  h1 svg { color: var(--beam) }
  .row { --gap: 0.15rem }
}

.replaced-plan { max-width: 30rem; padding-block: 0.35rem; white-space: normal; overflow-wrap: anywhere }

.workbench {
  display: grid;
  grid-template-columns: minmax(0, 1fr) 23.5rem;
  grid-template-rows: auto 1fr;
  align-items: start;
  gap: 0.75rem 1rem;

  > aside { display: grid; gap: 0.75rem; grid-row: span 2 }
}

.table-area {
  display: grid;
  grid-template-columns: auto minmax(0, 1fr);
  overflow: clip;
  border: 1px solid var(--border);
  border-radius: 0.75rem;
  background: var(--card);
}

.shelf {
  display: grid;
  align-content: start;
  padding: 0.4rem;
  border-inline-end: 1px solid var(--border);

  button {
    display: grid;
    justify-items: center;
    gap: 0.1rem;
    padding: 0.35rem 0.5rem;
    border-radius: 0.5rem;
    font-size: 0.75rem;
    touch-action: none;
  }
  button:enabled { cursor: grab }
  button:enabled:hover, button[aria-pressed="true"] { background: #ffffff1c }
  button:disabled { opacity: 0.4 }
  svg { width: 2.9rem; max-width: 100%; height: 2.1rem }
}

@media (max-width: 1000px) {
  .workbench, .table-area { grid-template-columns: minmax(0, 1fr) }
  .shelf { grid-template-columns: repeat(8, minmax(0, 1fr)); border: none }
  .shelf button { padding-inline: 0; font-size: 0.65rem }
}
