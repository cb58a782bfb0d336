.comparison { display: grid; gap: 0.75rem; align-content: start }

.options {
  display: grid;
  grid-template-columns: repeat(auto-fit, minmax(10.5rem, 1fr));
  gap: 0.75rem;
}
