.day { width: 100%; overflow: visible; cursor: pointer; touch-action: pan-y; user-select: none }
.track { fill: var(--secondary) }
.frame { fill: var(--ring); fill-opacity: 0.1; stroke: var(--ring); stroke-width: 1.5 }
text { fill: var(--muted-foreground); font-size: 10px; text-anchor: middle }
line { stroke: var(--line); stroke-width: 2.5; stroke-linecap: round }
line.decided { opacity: 0.3 }
circle { fill: var(--alarm) }
