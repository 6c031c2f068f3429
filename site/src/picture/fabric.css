/* Less light reaches the yarn that lies deeper in the fabric. */
.layer {
  --light: min(100%, calc(46% + var(--layer) * 10%));
  fill: none;
  stroke-linecap: round;
}

.yarn { --lit: color-mix(in oklab, var(--dye) var(--light), #140f1e) }
.shadow { stroke: #140f1e55; stroke-width: 22; stroke-linecap: butt; stroke-linejoin: round }
.edge { stroke: color-mix(in oklab, var(--lit) 84%, #2a1020); stroke-width: 9 }
.body { stroke: color-mix(in oklab, var(--lit), #fff8e8 calc(var(--layer) * 2%)); stroke-width: 3.6 }
