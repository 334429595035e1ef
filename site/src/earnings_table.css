.store-and-reason { display: grid; line-height: 1.3 }
.store-and-reason b { font-weight: 550 }
.store-and-reason small { color: var(--tone-text) }

.lower-band { display: inline-flex; align-items: baseline; gap: 0.125rem }
.lower-band :global(svg) { align-self: center }

.royalty { display: inline-flex; align-items: center; justify-content: end; gap: 0.5rem }
.royalty b { min-width: 2.75rem; text-align: end; font-variant-numeric: tabular-nums }
.track { position: relative; width: var(--bar-width, 5.5rem); height: 0.625rem }
.track > span { position: absolute; inset-block: 0; inset-inline-start: 0; border-radius: 3px }
.usual { background: var(--accent) }
.now { background: var(--tone); transition: width 200ms }

.legend {
  display: flex;
  flex-wrap: wrap;
  gap: 0.25rem 1rem;
  padding: 0;
  list-style: none;
  font-size: 0.85rem;
  color: var(--muted-foreground);
}
.legend li { display: flex; align-items: center; gap: 0.375rem; margin: 0 }
.legend li::before {
  content: "";
  width: 0.75rem;
  height: 0.75rem;
  border-radius: 3px;
  background: var(--tone);
}

.footnote { margin-top: 0.5rem; font-size: 0.8rem }

/* As room runs out the bars go first, and then all but the price, the rate and the amount. */
.room { container-type: inline-size }
@container (width < 42rem) {
  .earnings { --bar-width: 2.5rem }
  .earnings :global(.wrap) { min-width: 6rem }
}
@container (width < 36rem) {
  .earnings .track { display: none }
}
@container (width < 33rem) {
  .earnings :global(tr > :nth-child(n + 5)), .footnote { display: none }
  .earnings :global(tr > :nth-child(4)) { padding-inline-end: 0 }
}
