.search { flex: 0 1 13rem; margin: 0 }
.shelf { grid-template-columns: repeat(auto-fill, minmax(min(100%, 21rem), 1fr)) }
.book { position: relative; display: flex; gap: 1rem }
.book:hover { border-color: var(--ring) }
.book > div:last-child {
  display: flex;
  flex-direction: column;
  align-items: start;
  gap: 0.25rem;
  min-width: 0;
}
.book h2 { font: 600 1.1rem/1.25 var(--font-heading) }
.book h2 a { color: inherit; text-decoration: none }
.book h2 a::after { content: ""; position: absolute; inset: 0 }
.figures { margin-top: auto }
