/* The height is fixed, so that the stair doesn't move when the words change. */
.readout {
  display: grid;
  grid-template: auto 1fr auto / minmax(0, 1fr) auto;
  column-gap: 1rem;
  width: min(100%, 44rem);
  height: 8.25rem;
  margin-inline: auto;
  padding: 0 1.5rem 1.25rem;
}

/* A piece's name may be one long word. */
h2 { overflow-wrap: anywhere }

p { grid-column: 1 / -1; margin: 0.15rem 0 0 }

.pips { grid-area: 1 / 2; display: flex; gap: 0.4em; padding-top: 0.5em }

.pips span {
  width: 1em;
  height: 1em;
  border: 1px solid #7c73ad;
  border-radius: 50%;
  transition: background 0.2s, box-shadow 0.2s;
}

.pips .lit { border-color: var(--gold); background: var(--gold); box-shadow: 0 0 0.6em var(--gold) }

.jumps {
  grid-column: 1 / -1;
  display: grid;
  grid-template-columns: repeat(40, minmax(0, 1fr));
  align-items: end;
  gap: 0.5%;
  margin: 0;
  padding: 0;
  list-style: none;
}

.jumps li { margin: 0; border-top: solid #9d91dc; font-size: 0.72em; text-align: center }

@media (max-width: 40rem), (max-height: 32rem) {
  .readout { height: 5.75rem; padding: 0 1rem 0.4rem; column-gap: 0.5rem; font-size: 0.75rem }
  h2 { font-size: 1.05rem }
  .pips { font-size: 0.5rem }
}

@media (forced-colors: active) {
  .pips span { transition: none }
  .pips .lit { background: CanvasText }
}
