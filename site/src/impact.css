/* A price leaves the stores one after another, so there may be more tabs than fit on a line. */
.impact :global([role=tablist]) { flex-wrap: wrap; row-gap: 0 }
