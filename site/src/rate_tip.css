.rate-tip {
  display: flex;
  gap: 0.5rem;
  padding: 0.625rem 0.75rem;
  border-radius: var(--radius);
  background: var(--warning-soft);
  font-size: 0.9rem;
}
.rate-tip :global(svg) { flex: none; margin-top: 0.125rem; color: var(--warning) }
