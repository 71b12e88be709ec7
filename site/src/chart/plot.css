.plot { width: 100%; cursor: grab; touch-action: pan-y; user-select: none; font-size: 11px }

.night { fill: light-dark(#1e2a5a0f, #8fa3ff14) }
.night-label { fill: var(--muted-foreground); font-style: italic }
.level, .tick { stroke: var(--border); shape-rendering: crispEdges }
.tick { opacity: 0.55 }
.tick.hour { opacity: 1 }
.level.interchange { stroke: var(--input); opacity: 0.6 }
.time { fill: var(--muted-foreground); text-anchor: middle }
.time.hour { fill: var(--foreground); font-weight: 700 }

polyline {
  fill: none;
  stroke: var(--line);
  stroke-linecap: round;
  stroke-linejoin: round;
  vector-effect: non-scaling-stroke;
}

.running { stroke-width: 1.3; opacity: 0.5 }
.running.changed { stroke-width: 2.8; opacity: 1 }
.former { stroke-width: 1.4; stroke-dasharray: 3 4; opacity: 0.9 }

.service { cursor: pointer }
.plot.dragging, .service.selected { cursor: ew-resize }
.grip { stroke-width: 13; stroke-opacity: 0; pointer-events: stroke }
.trains:hover .pointed:not(.selected) .grip { stroke-opacity: 0.14 }
.service.selected .grip { stroke-opacity: 0.22 }
.selected .running { stroke-width: 3.4; opacity: 1 }

.stop-times { pointer-events: none }
.stop-times circle { fill: var(--card); stroke: var(--line); stroke-width: 2 }

.stop-times text {
  fill: var(--foreground);
  font-weight: 700;
  stroke: var(--card);
  stroke-width: 3.5;
  stroke-linejoin: round;
  paint-order: stroke;
}
