.note {
  margin: 0;
  padding: 0.75rem 1rem;
  border-inline-start: 3px solid var(--chart-1);
  background: var(--selected);
  color: var(--foreground);
  font: italic 1.05rem/1.4 var(--font-heading);
  white-space: pre-wrap;
  overflow-wrap: anywhere;
}
