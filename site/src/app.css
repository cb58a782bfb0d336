.masthead {
  display: flex;
  flex-wrap: wrap;
  align-items: center;
  gap: 0.5rem 1.25rem;
  padding: 0.5rem var(--margin);
  border-bottom: 1px solid var(--border);
  background: var(--card);
}

.app { --margin: max(0.75rem, 1.5vw, 50vw - 48rem) }
h1 { display: flex; align-items: center; gap: 0.5rem; font-size: 1.2rem }
select { width: auto; max-width: 13rem }
main { padding: 1rem var(--margin) 3rem }
.sections { flex: 1; align-self: stretch; margin-block: -0.5rem; border: 0; box-shadow: none }

@media (width < 60rem) {
  .masthead { justify-content: space-between; column-gap: 0.5rem }
  h1 { flex: 1 1 20rem }
  select { max-width: 10rem }
  .sections { flex-basis: 100%; order: 1; margin-top: 0 }
}

@media print {
  .masthead { display: none }
  main { padding: 0 }
}
