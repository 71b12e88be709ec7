.inspector { display: grid; grid-template-columns: minmax(0, 1fr); gap: 10px }
header { display: flex; align-items: center; gap: 8px; margin-bottom: -8px }
header .end { margin-inline-start: auto }
.numbers { font-size: 0.85rem }
h2 { margin: 0; font-size: 1.15rem }
.proposal { margin: -6px 0 0 }

.decision { display: grid; grid-template-columns: 1fr 1fr; gap: 8px }

.decision [aria-pressed="true"] {
  background: var(--primary);
  border-color: var(--primary);
  color: var(--primary-foreground);
}

.nudge { display: flex; align-items: center; justify-content: space-between; gap: 8px }
.nudge output { font-weight: 600 }
