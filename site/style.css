@import "stet/look";

@palette { color: #24476b; gray: cool }

:root {
  --font-heading: Charter, "Iowan Old Style", Georgia, "Liberation Serif", serif;
  --radius: 6px;
  --dark-patch: #ff5c8a;
  --lamplight: #ffd679;
  --lamp-size: 1.5rem;
}

h1, h2, h3, p, dl, dd { margin: 0 }
h1, h2, h3 { font-family: var(--font-heading); letter-spacing: 0; overflow-wrap: anywhere }

@media screen {
  html, body { background: var(--sidebar) }
}

/* The colours of the ground, from unlit to the brightest band. */
.unlit { --band: #0d1424 }
.band-0 { --band: #162037 }
.band-1 { --band: #212d48 }
.band-2 { --band: #3b4358 }
.band-3 { --band: #54555e }
.band-4 { --band: #726b60 }
.band-5 { --band: #978460 }
.band-6 { --band: #bfa062 }
.band-7 { --band: #e0bb6c }
.band-8 { --band: #f5d78c }
.band-9 { --band: #fff0c0 }

/* Each option has one of these, which src/drawing/colours.stet chooses. */
.colour-blue { --lantern: #2f6fb0 }
.colour-amber { --lantern: #a85a14 }
.colour-teal { --lantern: #187a66 }
.colour-purple { --lantern: #8352b0 }
.colour-rose { --lantern: #b03f68 }
.colour-olive { --lantern: #66721c }
.colour-slate { --lantern: #55657a }
.colour-green { --lantern: #2b7d1f }
.colour-indigo { --lantern: #4b4fc0 }
.colour-brown { --lantern: #7a5a48 }
.colour-navy { --lantern: #24508f }

.panel {
  padding: 1rem;
  border: 1px solid var(--border);
  border-radius: var(--radius);
  background: var(--card);
}

.panel tr { --row-background: var(--card) }
.panel th { background: var(--card) }

.hint {
  color: var(--muted-foreground);
  font-size: 0.8rem;
}

/* A column's numbered marker on a plan. */
.lamp {
  display: grid;
  place-items: center;
  width: var(--lamp-size);
  height: var(--lamp-size);
  min-height: 0;
  padding: 0;
  border: 1px solid #5c4813;
  border-radius: var(--lamp-corners, 50%);
  background: #fffbea;
  color: #33270a;
  font: 600 0.7rem/1 var(--font-sans);
}

/* A screen that's read from top to bottom, under a heading that has its buttons beside it. */
.sheet { display: grid; grid-template-columns: minmax(0, 1fr); gap: 0.9rem }
.sheet > header { display: flex; flex-wrap: wrap; align-items: center; gap: 0.5rem }
.sheet hgroup { flex: 1 1 20rem; margin: 0 }
.sheet hgroup h2 { font-size: 1.55rem }
.sheet hgroup p { color: var(--muted-foreground); overflow-wrap: anywhere }

.fields {
  display: grid;
  grid-template-columns: repeat(auto-fit, minmax(5rem, 1fr));
  gap: 0.75rem;
  align-items: start;
}

.fields label { margin: 0 }
.row-actions { display: flex; justify-content: end }

@page {
  size: A4;
  margin: 16mm 18mm;

  @bottom-right { content: "Page " counter(page) " of " counter(pages); font: 8pt sans-serif }
}
