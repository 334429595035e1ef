.stays {
  padding: 0.75rem 1rem;
  border-inline-start: 3px solid var(--tone);
  background: var(--tone-soft);
}
.stays h3 { margin: 0 0 0.375rem; color: var(--tone-text); font-size: 0.9rem }
.stays ul {
  display: grid;
  grid-template-columns: repeat(auto-fill, minmax(min(100%, 11rem), 1fr));
  gap: 0.25rem 1rem;
  margin: 0;
  padding: 0;
  list-style: none;
}
.stays li { margin: 0; overflow-wrap: anywhere }
.stays b { font-weight: 550 }
