.chart {
  --row: 4rem;
  --axis: 1.5rem;
  display: grid;
  grid-template-columns: fit-content(22%) minmax(0, 1fr);
  gap: 0.75rem;
}

.names { display: grid; grid-auto-rows: var(--row); padding-top: var(--axis); font-weight: 550 }
.names span {
  align-self: end;
  max-height: var(--row);
  padding-bottom: 0.375rem;
  overflow: hidden;
  overflow-wrap: anywhere;
  line-height: 1.1;
}

.plot { container: plot / inline-size; position: relative; padding-top: var(--axis); cursor: pointer }
.weeks {
  position: absolute;
  inset: 0;
  display: grid;
  grid-auto-flow: column;
  grid-auto-columns: minmax(0, 1fr);
}
.weeks > span {
  padding-inline-start: 0.3rem;
  border-inline-start: 1px solid var(--border);
  color: var(--muted-foreground);
  font-size: 0.75rem;
  white-space: nowrap;
}

.store-row {
  position: relative;
  display: flex;
  height: var(--row);
  border-bottom: 1px solid var(--border);
}
.stretch {
  container-type: inline-size;
  display: flex;
  flex: none;
  flex-direction: column;
  justify-content: end;
}
.amount {
  padding-inline-start: 0.25rem;
  color: var(--tone-text);
  font-size: 0.75rem;
  font-weight: 600;
  font-variant-numeric: tabular-nums;
}
.bar {
  box-sizing: content-box;
  border-top: 2px solid var(--tone);
  background: color-mix(in srgb, var(--tone) 55%, transparent);
}
.regular .bar { background: color-mix(in srgb, var(--tone) 30%, transparent) }
@container (width < 2.2rem) {
  .amount { visibility: hidden }
}

/* On a wide chart each amount has a spot, from amount_spots.stet. That relies on a digit's taking
   no more than this share of the chart's width, whatever the font. */
@container plot (width >= 44rem) {
  .stretch { container-type: normal }
  .amount {
    position: absolute;
    padding: 0;
    translate: -50%;
    font-size: min(0.75rem, 1.4cqw);
    font-size-adjust: ch-width 0.56;
  }
  .gives-way { visibility: hidden }
}

.chosen {
  position: absolute;
  top: var(--axis);
  bottom: 0;
  border-radius: 3px;
  background: var(--foreground);
  opacity: 0.13;
  pointer-events: none;
}

@media (width < 48rem) {
  .chart { font-size: 0.8rem; gap: 0.5rem }
  .weeks > span:nth-child(even) > span { display: none }
}
