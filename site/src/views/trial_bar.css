.trial { display: flex; flex-wrap: wrap; align-items: center; gap: 0.5rem 0.75rem }
select { width: auto }
p { flex: 1 1 20rem }
.trying { color: var(--warning); font-weight: 600 }
