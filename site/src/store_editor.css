.bands { display: grid; gap: 0.5rem; justify-items: start }
.band {
  display: grid;
  grid-template-columns: auto minmax(0, 8rem) auto minmax(0, 8rem) 2.25rem;
  gap: 0.5rem;
  align-items: baseline;
}
.band > button { align-self: start }
.band input { min-width: 0 }
.fixed { padding-inline: 0.75rem }
