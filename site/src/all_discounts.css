/* A book's table has the same class, but is in another file, so these rules don't reach it. */

/* The table's box reaches this far past its columns, for a row's highlight. */
.discounts { --overhang: 10px }

/* The boxes stay in sight if the table has to scroll sideways. */
@media (width > 48rem) {
  .discounts :global(tr > :is(.table-select, .table-actions)) {
    position: sticky;
    inset-inline-end: calc(-1 * var(--overhang));
    z-index: 3;
    padding-inline: 0.75rem;
    background: var(--row-background, var(--background));
    text-align: center;
  }
}

/* Over cards, the heading's box is in line with theirs. */
@media (width <= 48rem) {
  .discounts :global(thead) { inset-inline: auto var(--overhang) }
  .discounts:has(.table-select) :global(.table-order) { padding-inline: 0 1.5rem }
  .discounts :global(.table-actions) { margin-inline-end: 0 }
}
