/* On a phone, this leaves the plan the least length that drawing/spacing counts on. */
.wide-form { width: 52rem; max-width: calc(100vw - 1rem); padding-inline: min(4vw, 1.5rem) }
.each-column { display: grid; grid-template-columns: repeat(auto-fill, minmax(7.5rem, 1fr)); gap: 0.5rem }
.each-column label { margin: 0; font-size: 0.8rem }
.each-column small { display: block }
select { min-width: 0 }
.fill { display: flex; flex-wrap: wrap; align-items: center; gap: 0.5rem 0.75rem }
.fill label { display: flex; align-items: center; gap: 0.5rem; min-width: 0; margin: 0; white-space: nowrap }
.fill p { overflow-wrap: anywhere }

.preview {
  --strip-height: 7rem;
  --lamp-size: 1.1rem;
  display: grid;
  grid-template-columns: minmax(0, 1fr);
  gap: 0.4rem;
}

.mixture { font-weight: 600; overflow-wrap: anywhere }
.outcome { display: flex; flex-wrap: wrap; align-items: baseline; gap: 0 1.25rem }
.total { font-size: 1.25rem }
