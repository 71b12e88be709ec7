.inspector { display: grid; grid-template-columns: minmax(0, 1fr); gap: 10px }
.steps { display: flex; justify-content: space-between; margin: -6px -8px -2px }
header { display: flex; flex-wrap: wrap; align-items: center; gap: 8px; margin-bottom: -8px }
.numbers { font-size: 0.85rem }
h2 { margin: 0; font-size: 1.15rem }
.proposal { margin: -6px 0 0 }

.scopes { display: flex }
.scopes button { flex: 1 1 auto }

.decision { display: grid; grid-template-columns: 1fr 1fr; gap: 8px }

.decision [aria-pressed="true"] {
  background: var(--primary);
  border-color: var(--primary);
  color: var(--primary-foreground);
}

.nudge { display: flex; align-items: center; justify-content: space-between; gap: 8px }
.nudge output { font-weight: 600 }

.connections { display: grid; gap: 6px; margin: 0; padding: 0; list-style: none }

.connections li {
  --tone: var(--success);
  display: flex;
  align-items: center;
  justify-content: space-between;
  gap: 6px;
  margin: 0;
  padding-inline-start: 9px;
  border-inline-start: 3px solid var(--tone);
  font-size: 0.92rem;
}

.connections :is(.fate-broken, .fate-cut_short) { --tone: var(--destructive) }
.connections .fate-stretched { --tone: var(--warning) }
.connections small { display: block; color: var(--muted-foreground) }
.connections b { color: var(--tone); font-weight: 600 }
