.choices { display: grid; grid-template-columns: 1fr 1fr; gap: 0.5rem }
.choices > :global(.field-error) { grid-column: 1 / -1 }
