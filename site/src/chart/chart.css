.chart {
  background: var(--card);
  border: 1px solid var(--border);
  border-radius: 12px;
  padding: 10px 14px 12px;
}

.toolbar { display: flex; flex-wrap: wrap; align-items: center; gap: 4px 20px; margin-bottom: 4px }
.hours { margin: 0; font-size: 1rem; font-variant-numeric: tabular-nums }
.moves { display: flex; align-items: center; margin-inline-start: auto }

.legend {
  display: flex;
  flex-wrap: wrap;
  gap: 2px 14px;
  margin: 0;
  padding: 0;
  list-style: none;
  font-size: 0.78rem;
  color: var(--muted-foreground);
}

.legend li { display: flex; align-items: center; gap: 6px; margin: 0 }
.key { width: 18px; border-top: 1.5px solid var(--muted-foreground) }
.key.changed { border-top: 3px solid var(--foreground) }
.key.former { border-top-style: dashed }
.key.holds { border-top: 2px solid var(--success-mark) }
.key.breaks { border-top: 2px dotted var(--alarm) }

.dot {
  width: 14px;
  border-radius: 50%;
  background: var(--alarm);
  color: white;
  font: 700 10px/14px var(--font-sans);
  text-align: center;
}

.drawing { display: grid }
.whole-day { padding: 5px 10px; font-size: 11.5px; text-align: end; color: var(--muted-foreground) }

.stations { width: 100%; font-size: 11.5px; text-anchor: end }
.stations text { fill: var(--muted-foreground) }
.stations .line-name { fill: var(--line); font-weight: 700; font-size: 12.5px }
.stations .route { stroke: var(--line); stroke-width: 3 }
.stations circle { fill: var(--line) }
.stations .interchange circle { fill: var(--card); stroke: var(--foreground); stroke-width: 2 }
.stations .interchange text { fill: var(--foreground); font-weight: 600 }

@media (width < 700px) {
  .chart { padding-inline: 8px }
  .stations { font-size: 10.5px }
  .legend { order: 1; width: 100% }
}
