/* The cards share their rows, so that the same place is level in every strip. */
.option {
  display: grid;
  grid-row: span 4;
  grid-template: subgrid / minmax(0, 1fr);
  gap: 0;
  border: 1px solid var(--border);
  border-top: 4px solid var(--lantern);
  border-radius: var(--radius);
  background: var(--card);
}

.leader { border-color: var(--lantern); box-shadow: 0 0 0 1px var(--lantern) }

header {
  display: flex;
  flex-wrap: wrap;
  align-items: center;
  align-content: start;
  justify-content: space-between;
  gap: 0 0.5rem;
  padding: 0.5rem 0.75rem;
}

h3 { font-size: 1.2rem }
header p { width: 100%; overflow-wrap: anywhere }

.breakdown {
  container-type: inline-size;
  padding: 0.4rem 0.75rem 0.85rem;
  font-variant-numeric: tabular-nums;
}

.ruled-out { --lantern: var(--input); color: var(--muted-foreground) }

.breakdown > p {
  display: flex;
  align-items: baseline;
  justify-content: space-between;
  border-bottom: 1px solid currentColor;
}

.total { font-size: 1.6rem }
dl > div { display: grid; grid-template-columns: 1fr auto; margin-top: 0.45rem; line-height: 1.35 }
.contribution { font-weight: 600 }
.working, .bar { grid-column: 1 / -1 }
.bar { height: 3px; margin-top: 2px; background: var(--secondary); print-color-adjust: exact }
.bar span { display: block; height: 100%; background: var(--lantern) }

/* A line of working may wrap on one card only. Rows of one height keep the cards level. */
.option .breakdown { display: grid; grid-template-rows: auto 1fr }
.option dl { display: grid; grid-auto-rows: 1fr }
.option dl > div { align-content: start }

@container (width < 11.5rem) {
  .hint { font-size: 0.68rem }
  .total { font-size: 1.25rem }
}
