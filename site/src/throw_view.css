section { display: grid; gap: 0.75rem }

header { display: flex; flex-wrap: wrap; align-items: center; justify-content: space-between; gap: 0.5rem }

/* Asking for a hint moves the focus here, which scrolls the map back into view. */
h2 { scroll-margin-top: 100vh }

.legend { min-height: 2lh; margin: 0; font-size: 0.8rem }
.legend strong { color: var(--gold); font-weight: 400 }

.sliders {
  display: grid;
  grid-template-columns: repeat(2, auto minmax(0, 1fr) 1.6rem);
  align-items: center;
  gap: 0.5rem;
}

.sliders .number { text-align: start }

.buttons { display: flex; gap: 0.5rem }
.buttons button { flex: 1; min-height: 2.6rem }

/* On a phone, the buttons come straight after the map so that they're on the first screen. */
@media (max-width: 40rem) {
  .legend, .sliders { order: 1 }
}
