svg { display: block; width: 11.625rem; max-width: 100% }
text { fill: var(--muted-foreground); font-size: 10.5px; text-anchor: middle }
.square rect { fill: color-mix(in oklab, var(--dye) 55%, #fff) }
.purl { fill: #241c28 }
.outline { fill: none; stroke: var(--primary-text); stroke-width: 2.5 }

.faulty rect { fill: #b3203f }
.faulty .purl { fill: #fff }
.symbol { fill: none; stroke: #fff; stroke-width: 1.8; stroke-linecap: round; stroke-linejoin: round }
