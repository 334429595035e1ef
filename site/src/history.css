.history { display: grid; gap: 0.875rem; margin: 0; padding: 0; list-style: none }
.history li {
  display: grid;
  gap: 0.125rem;
  margin: 0;
  padding-inline-start: 0.75rem;
  border-inline-start: 2px solid color-mix(in srgb, currentColor 20%, transparent);
}
.history p { margin: 0 }
.history blockquote {
  margin: 0;
  padding: 0;
  border: 0;
  color: inherit;
  font-style: italic;
  white-space: pre-wrap;
  overflow-wrap: anywhere;
}
.change { font-size: 0.9rem }
