/* The table and the map stand side by side wherever both fit. */
.choirs {
  grid-area: choirs;
  display: grid;
  grid-template-columns: repeat(auto-fit, minmax(min(19rem, 100%), 1fr));
  align-content: start;
  gap: 1.1rem 1.5rem;
  min-width: 0;
  --border: var(--seam);
}

.part { display: grid; align-content: start; gap: 0.4rem; min-width: 0 }
.choirs :global(:is(td, th)) { height: auto; padding: 0.1rem 0.3rem; font-size: 0.8rem; white-space: nowrap }
.choirs :global(:is(td, th):first-child) { width: 3.2rem }
.choirs :global(tr) { position: relative; --row-background: var(--night) }
.choirs :global(th) { background: var(--night) }
.choirs :global(tr:has([aria-pressed=true])) { --row-background: var(--seam) }
.choirs :global(tr:has(.next, .waiting, .absent) td) { color: var(--muted-foreground) }

.numeral {
  display: grid;
  place-content: center;
  width: 2.5rem;
  height: 1.35rem;
  min-height: 0;
  padding: 0;
  border: 1px solid var(--tone);
  border-radius: 1rem;
  background: var(--tone);
  color: var(--night);
  font: 700 0.75rem var(--font-heading);
}

:is(.next, .waiting, .absent) .numeral { background: none; color: var(--tone) }
.absent .numeral { border-color: transparent }

/* The button covers its whole row. Stet's look shrinks a button while it's pressed, which would pull
   the cover in to the numeral before the press had ended. */
button.numeral { scale: none }
button.numeral::after { content: ""; position: absolute; inset: 0 }

p { margin: 0; font-size: 0.8rem }
