.hook { stroke: #1c2030; stroke-width: 1.2; stroke-linejoin: round }
.shaft, .tip { fill: #e9eef5 }
.grip { fill: #a5364f }
.glint { stroke: #fff5; stroke-width: 3; stroke-linecap: round }
.behind .shaft { fill: #10142066; stroke: #fff; stroke-width: 1.6; stroke-dasharray: 5 5 }

.pin { filter: drop-shadow(0 1px 1.5px #000c) }
.pin path { fill: none; stroke: #f4f6fa; stroke-width: 4; stroke-linecap: round }
.pin rect { fill: #f4f6fa }

@media (prefers-reduced-motion: no-preference) {
  .hook { transition: translate 320ms ease-out }
}
