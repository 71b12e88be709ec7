.line-tag { color: var(--line); font-weight: 600; white-space: nowrap }

.line-tag::before {
  content: "";
  display: inline-block;
  width: 10px;
  height: 4px;
  margin-inline-end: 6px;
  border-radius: 2px;
  background: var(--line);
  vertical-align: middle;
}

.protect { color: var(--muted-foreground); flex: none }
.protect[aria-pressed="true"] { background: var(--primary); color: var(--primary-foreground) }
.protect[aria-pressed="mixed"] { color: var(--primary); box-shadow: inset 0 0 0 1.5px var(--primary) }
