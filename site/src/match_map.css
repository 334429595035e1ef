.map { width: 100%; margin-inline: auto }
.box rect { fill: var(--tone-soft); stroke: var(--tone); stroke-width: 1.5 }
.box text { fill: var(--foreground); font-weight: 550; text-anchor: middle }
.box .price { fill: var(--tone-text); font-size: 13px }
.arrow { fill: var(--input); stroke: var(--input); stroke-width: 1.25 }
.arrow:not(.used) line { stroke-dasharray: 4 4 }
.arrow.used { fill: var(--warning-mark); stroke: var(--warning-mark); stroke-width: 2.5 }
.arrow path { stroke: none }
