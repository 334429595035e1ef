.changed {
  --gap: 0.75rem;
  padding: 0.875rem;
  border: 1px solid var(--warning-mark);
  border-radius: var(--radius);
  background: var(--warning-soft);
}
