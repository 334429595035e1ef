.month {
  overflow: hidden;
  border: 1px solid var(--border);
  border-radius: var(--radius);
  background: var(--card);
}
.weekdays, .week, .days { display: grid; grid-template-columns: repeat(7, minmax(0, 1fr)) }
.weekdays span { padding: 0.5rem 0.6rem; color: var(--muted-foreground); font-size: 0.8rem }

/* The days lie behind the bars, and the grid finds each bar a free line. */
.week {
  position: relative;
  grid-auto-flow: row dense;
  align-content: start;
  row-gap: 3px;
  min-height: 6.5rem;
  padding-block: 2.2rem 0.6rem;
  border-top: 1px solid var(--border);
}
.days { position: absolute; inset: 0 }
.days button {
  display: flex;
  align-items: start;
  justify-content: start;
  height: 100%;
  padding: 0.3rem;
  border-radius: 0;
  outline-offset: -2px;
}
.days button + button { border-inline-start: 1px solid var(--border) }
.days button:hover { background: var(--muted) }
.days button[aria-pressed=true] { background: var(--selected) }
.days span {
  display: grid;
  place-items: center;
  width: 1.6rem;
  height: 1.6rem;
  border-radius: 50%;
  font-size: 0.85rem;
}
.days .outside { color: var(--muted-foreground); background: var(--muted) }
.days [aria-current] span {
  background: var(--primary);
  color: var(--primary-foreground);
  font-weight: 600;
}

/* A bar has the discount's own days, and then a paler tail for those on which it lingers. */
.bar {
  --ink: light-dark(hsl(var(--hue, 338) 45% 32%), hsl(var(--hue, 338) 55% 78%));
  position: relative;
  display: grid;
  grid-template-columns: subgrid;
  margin-inline: 4px;
  overflow: hidden;
  border-radius: 6px;
  font-size: 0.8rem;
  text-decoration: none;
}
.bar > span {
  padding: 0.15rem 0.45rem;
  overflow: hidden;
  border: 1.5px solid transparent;
  text-overflow: ellipsis;
  white-space: nowrap;
}
.own-days { background: hsl(var(--hue, 338) 45% 34%); color: #fff }
.tail {
  grid-column-end: -1;
  background: light-dark(hsl(var(--hue, 338) 45% 86%), hsl(var(--hue, 338) 22% 24%));
  color: var(--ink);
}
a.bar:hover { filter: brightness(1.12) }
.bar.waiting > span { border: 1.5px dashed var(--ink); border-radius: inherit }
.bar.waiting > .own-days { background: var(--card); color: var(--ink) }
.bar.waiting > .tail {
  border-color: color-mix(in srgb, var(--ink) 40%, transparent);
  background: light-dark(hsl(var(--hue, 338) 45% 94%), hsl(var(--hue, 338) 15% 18%));
}
.bar.waiting > :not(:last-child) { border-start-end-radius: 0; border-end-end-radius: 0 }
.bar.waiting > :not(:first-child) {
  border-inline-start: 0;
  border-start-start-radius: 0;
  border-end-start-radius: 0;
}
.bar.begun-earlier {
  margin-inline-start: 0;
  border-start-start-radius: 0;
  border-end-start-radius: 0;
}
.bar.begun-earlier > :first-child { border-inline-start: 0 }
.bar.ends-later { margin-inline-end: 0; border-start-end-radius: 0; border-end-end-radius: 0 }
.bar.ends-later > :last-child { border-inline-end: 0 }

.key, .key > span { display: flex; align-items: center; font-size: 0.85rem }
.key { flex-wrap: wrap; gap: 0.25rem 1rem }
.key .bar { flex: none; grid-template-columns: 1fr; width: 1.5rem; height: 0.85rem; margin-inline: 0 0.375rem; border-radius: 4px }

@media (width < 48rem) {
  .week { min-height: 4rem }
  a.bar { margin-inline: 2px; font-size: 0.72rem }
  a.bar > span { padding-inline: 0.2rem }
}
