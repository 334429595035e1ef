.bands { display: grid; gap: 0.5rem; justify-items: start }
.band {
  display: grid;
  grid-template-columns: auto minmax(0, 8rem) auto minmax(0, 8rem) 2.25rem;
  gap: 0.5rem;
  align-items: baseline;
}
.band > button { align-self: start }
.band input { min-width: 0 }
.fixed { padding-inline: 0.75rem }

/* A phone has no room for both figures on one line, so the percentage goes under the price. */
@media (width < 28rem) {
  .bands { row-gap: 1rem }
  .band { grid-template-columns: auto 8rem 2.25rem; row-gap: 0.25rem }
  .band > .pays { grid-column: 1 }
  .band > button { grid-area: 1 / 3 }
}
