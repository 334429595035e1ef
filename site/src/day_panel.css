.day-panel { --gap: 0.875rem; --bar-width: 3.25rem }
.on-sale { --gap: 0.5rem; padding: 1rem }
.on-sale h3 { font: 600 1.05rem/1.25 var(--font-heading) }
.on-sale h3 a { color: inherit }
.stores { margin: 0; padding: 0; list-style: none }
.stores li {
  display: flex;
  justify-content: space-between;
  align-items: start;
  gap: 0.75rem;
  margin: 0;
  padding-block: 0.45rem;
}
.stores li + li { border-top: 1px solid var(--border) }
.amounts { display: grid; flex: none; justify-items: end; line-height: 1.3 }
