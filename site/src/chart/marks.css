.marks { pointer-events: none }

.transfer { --tone: var(--success-mark) }
.transfer.broken { --tone: var(--alarm) }
.transfer > line { stroke: var(--tone); stroke-width: 2; stroke-linecap: round }
.transfer.broken > line { stroke-dasharray: 0.5 4.5; stroke-width: 2.4 }
.transfer > circle { fill: var(--tone) }

.alarm circle { fill: var(--alarm) }
.alarm .halo { opacity: 0.2 }
.alarm text { fill: white; font-size: 12px; font-weight: 700; text-anchor: middle }

.shield path { fill: var(--success-mark) }
.shield .tick { fill: none; stroke: var(--card); stroke-width: 1.8; stroke-linecap: round }
