.entry {
  --strip-height: 7rem;
  --lamp-size: 1.1rem;
  --lantern: #44566e;
  margin-top: 1.1rem;
  font: 0.85rem/1.5 var(--font-sans);
  break-inside: avoid;
}

header { display: flex; align-items: baseline; gap: 0.6rem; margin-bottom: 0.3rem }
header .hint { flex: 1; min-width: 4rem }
h4, header .hint { overflow-wrap: anywhere }
h4 { margin: 0; font: bold 1.1rem var(--font-heading) }
.levels { margin-top: 0.3rem }
.entry :global(.breakdown) { padding: 0 }
.entry :global(.total) { font-size: 1.2rem }

.entry :global(dl) {
  display: grid;
  grid-template-columns: repeat(auto-fit, minmax(8.5rem, 1fr));
  gap: 0 1rem;
}

.entry :global(.working) { font-size: 0.72rem }
