svg { display: block; width: 11.625rem; max-width: 100% }
text { fill: var(--muted-foreground); font-size: 10.5px; text-anchor: middle }
.square rect { fill: color-mix(in oklab, var(--dye) 55%, #fff) }
.purl { fill: #241c28 }
.outline { fill: none; stroke: var(--primary-text); stroke-width: 2.5 }
