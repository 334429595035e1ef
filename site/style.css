@import "stet/look";

/* The build works out the page's colors from this one. */
@palette { color: #a3275c; gray: warm }

:root {
  --font-heading: "Iowan Old Style", "Palatino Linotype", Palatino, Charter, Georgia, serif;
  --radius: 10px;
}

h1 { font-size: 1.9rem }
h1, hgroup, label { overflow-wrap: anywhere }
main > section { border-top: 1px solid var(--border); margin-top: 1.5rem; padding-top: 1.25rem }
main > header { align-items: center }
.empty > p + * { margin-top: 0.75rem }
hgroup h2, section h2 { font-family: var(--font-heading); font-size: 1.3rem }
.top-aligned { align-items: start }

/* The frame */
.brand { font-family: var(--font-heading); font-size: 1.15rem }
nav a { position: relative }
nav .count {
  margin-inline-start: auto;
  padding: 0 0.45rem;
  border-radius: 1rem;
  background: var(--primary);
  color: var(--primary-foreground);
  font-size: 0.75rem;
  font-weight: 600;
  line-height: 1.25rem;
}
@media (width < 48rem) {
  nav .count { position: absolute; top: 0; inset-inline-start: 56% }
}
.whoami { flex-wrap: nowrap }
.whoami a {
  display: flex;
  align-items: center;
  gap: 0.5rem;
  min-width: 0;
  color: inherit;
  text-decoration: none;
}
.whoami .wide-only { overflow: hidden; text-overflow: ellipsis; white-space: nowrap }

/* A warning may name many discounts, and stays. On a phone it mustn't hide the nav or Approve. */
.messages [data-kind] > :not(button) { max-height: 35dvh; overflow-y: auto; white-space: pre-line }
@media (width <= 48rem) {
  .messages:has([data-kind=warning]) {
    --toasts-inset: auto 1rem calc(7.25rem + env(safe-area-inset-bottom)) auto;
  }
}

/* The screens that need no account */
.porch { display: grid; grid-template-columns: 1fr 1fr; min-height: 100dvh }
.porch > aside {
  display: grid;
  align-content: space-between;
  gap: 1rem;
  padding: clamp(1.25rem, 4vw, 3.5rem);
  background: linear-gradient(160deg, #3f0f2b, #a3275c 75%, #c2506a);
  color: #fff;
  font-family: var(--font-heading);
}
.porch-brand { display: flex; align-items: center; gap: 0.5rem; font-size: 1.25rem }
.porch-motto { max-width: 20ch; font-size: clamp(1.4rem, 3.4vw, 2.9rem); line-height: 1.15 }
.porch > main {
  align-self: center;
  width: 100%;
  max-width: 27rem;
  margin-inline: auto;
  padding: 1.5rem;
}
@media (width < 48rem) {
  .porch { grid-template-columns: 1fr; align-content: start }
}

.sign-in { width: 100%; max-width: 24rem; margin-inline: auto }
.signed-out { visibility: hidden }
.sign-in-again { width: 26rem; border: 0; background: none; box-shadow: none }
.sign-in-again[open] { display: grid; gap: 1rem }
.sign-in-again > .row { order: -1 }
.sign-in-again::backdrop { background: var(--background) }

/* Parts that several screens use */
.cards {
  display: grid;
  grid-template-columns: repeat(auto-fill, minmax(min(100%, 17rem), 1fr));
  gap: 1rem;
  padding: 0;
  list-style: none;
}
.card h2, .card h3 { margin: 0; overflow-wrap: anywhere }
.field-row {
  display: grid;
  grid-template-columns: repeat(auto-fit, minmax(8rem, 1fr));
  gap: 1rem;
  align-items: start;
  max-width: 36rem;
}
.editor { max-width: 36rem }
.meter {
  display: block;
  height: 0.5rem;
  border-radius: 1rem;
  background: var(--secondary);
  overflow: hidden;
}
.meter > span {
  display: block;
  height: 100%;
  border-radius: inherit;
  background: var(--tone, var(--chart-1));
}

/* Why a store has its price. The same four colors are used in every table, chart and map. */
.regular {
  --tone: light-dark(#9db3ad, #5b736d);
  --tone-soft: light-dark(#e9f0ee, #25302d);
  --tone-text: var(--muted-foreground);
}
.discounted {
  --tone: var(--chart-1);
  --tone-soft: var(--selected);
  --tone-text: var(--primary-text);
}
.matched {
  --tone: var(--warning-mark);
  --tone-soft: var(--warning-soft);
  --tone-text: var(--warning);
}
.lingering {
  --tone: light-dark(#4f6fd0, #8aa2f0);
  --tone-soft: light-dark(#e9eefc, #222a45);
  --tone-text: light-dark(#3a55ab, #a9bbf5);
}

/* Two columns on a wide screen, and one elsewhere */
.map-and-table, .form-and-figures, .figures-and-aside {
  display: grid;
  grid-template-columns: minmax(0, 1fr);
  gap: 2rem;
  align-items: start;
}
.map-and-table { align-items: center }
@media (width >= 75rem) {
  .map-and-table:not(.many), .form-and-figures { grid-template-columns: 22rem minmax(0, 1fr) }
  .figures-and-aside { grid-template-columns: minmax(0, 1fr) 21rem }
}

.book-header { align-items: center; column-gap: 1rem }
.book-header hgroup { flex: 1 1 14rem; min-width: 0 }
.book-header b { color: var(--foreground) }
