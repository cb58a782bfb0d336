.paper {
  background: white;
  color: #16191d;
  font: 1rem/1.45 var(--font-heading);
  overflow-wrap: break-word;
  counter-reset: section;
}

header { padding-bottom: 0.9rem; border-bottom: 2px solid }
.kind { font: 600 0.75rem var(--font-sans); letter-spacing: 0.08em; text-transform: uppercase }
h2 { margin: 0.4rem 0 0.7rem; font-size: 1.8rem }
dl { display: grid; grid-template-columns: 3.5rem minmax(0, 1fr); align-items: baseline }

.paper :global(section) { margin-top: 1.5rem; counter-increment: section }
.paper :global(section > p) { margin-block: 0.5rem }
.paper :global(h3) { font-size: 1.2rem; break-after: avoid }
.paper :global(h3::before) { content: counter(section) ". " }
.paper :global(table) { font: 0.82rem var(--font-sans) }
.paper :global(tr) { --row-background: white; height: auto }

/* The columns have to shrink to fit the sheet, since paper doesn't scroll. */
.paper :global(:is(th, td)) {
  min-width: 0;
  height: auto;
  padding-block: 0.35rem;
  background: white;
  white-space: normal;
}

.paper :global(ol) { list-style: lower-alpha }
.paper :global(.together) { break-inside: avoid }

@media screen {
  .desk {
    display: grid;
    grid-template-columns: minmax(0, 52rem) 17rem;
    gap: 1.25rem;
    align-items: start;
    justify-content: center;
  }

  .paper {
    padding: clamp(1rem, 5vw, 4rem);
    border: 1px solid var(--border);
    box-shadow: 0 2px 12px #0001;
  }

  aside { position: sticky; top: 1rem }
}

@media screen and (width < 64rem) {
  .desk { grid-template-columns: minmax(0, 52rem) }
  aside { position: static; order: -1 }
}

@media print {
  aside { display: none }
}
