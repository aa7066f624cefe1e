.fields { display: grid; grid-template-columns: minmax(0, 1fr) 5rem; gap: 0.5rem }

label { margin: 0 }

small.danger { color: var(--destructive) }

footer { display: flex; justify-content: space-between; gap: 0.5rem }
