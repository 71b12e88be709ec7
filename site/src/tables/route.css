.route { display: flex; flex-wrap: wrap; gap: 3px }
.notable { font-weight: 600 }

.leg {
  width: auto;
  padding: 1px 7px;
  border-inline-start: 3px solid var(--line);
  border-radius: 4px;
  background: color-mix(in srgb, var(--line) 12%, transparent);
  font-size: 0.82rem;
  white-space: nowrap;
}

.leg:hover { background: color-mix(in srgb, var(--line) 24%, transparent) }
