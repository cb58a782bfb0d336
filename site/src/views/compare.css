.compare {
  display: grid;
  grid-template-columns: minmax(0, 1fr) 19.5rem;
  gap: 1.25rem;
  align-items: start;
}

.options {
  display: grid;
  grid-template-columns: repeat(auto-fit, minmax(10.5rem, 1fr));
  gap: 0.75rem;
}

@media (width < 64rem) {
  .compare { grid-template-columns: minmax(0, 1fr) }
  .options { grid-template-columns: repeat(auto-fit, minmax(10rem, 1fr)) }
}
