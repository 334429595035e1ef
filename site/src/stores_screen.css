.store { display: flex; flex-direction: column; --gap: 0.75rem }
.rates { display: grid; gap: 0.375rem; margin: 0 }
.rates > div { display: grid; grid-template-columns: 7.5rem 1fr; align-items: center; gap: 0.5rem }
.rates dt { font-variant-numeric: tabular-nums; color: var(--muted-foreground) }
.rates dd {
  display: grid;
  grid-template-columns: 1fr 3.25rem;
  align-items: center;
  margin: 0;
  text-align: end;
}
.rivals, .delay { display: flex; gap: 0.375rem }
.rivals { margin-top: auto; padding-top: 0.75rem; border-top: 1px solid var(--border) }
.store > .row { flex-wrap: nowrap }
.store > .row > a { flex: none }
