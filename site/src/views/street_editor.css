select { width: auto }

.schedule {
  display: grid;
  grid-template-columns: minmax(0, 1fr) 19.5rem;
  gap: 1.25rem;
  align-items: start;
}

@media (width < 56rem) {
  .schedule { grid-template-columns: minmax(0, 1fr) }
}
