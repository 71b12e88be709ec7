@import "stet/look";

@palette { color: #27458f; gray: cool }

:root {
  --font-size: 14px;
  --spacing: 3.75px;
  --alarm: light-dark(#d62839, #f0505f);
}

html, body { background: var(--sidebar) }

/* Red and green are kept for connections, so no line has them. */
.line-1 { --line: light-dark(#7a3fc4, #bf9bf5) }
.line-2 { --line: light-dark(#0b6fc2, #63b3f7) }
.line-3 { --line: light-dark(#a85f00, #f2b04d) }
.line-4 { --line: light-dark(#0a7c86, #4fd0d9) }
.line-5 { --line: light-dark(#b0308c, #f58fd6) }
.line-6 { --line: light-dark(#55607a, #aab4cc) }

aside h3 {
  margin: 6px 0 -4px;
  font-size: 0.75rem;
  font-weight: 700;
  letter-spacing: 0.05em;
  text-transform: uppercase;
  color: var(--muted-foreground);
}

table { --row-background: var(--card); font-variant-numeric: tabular-nums }
.compact :is(td, th) { height: auto; padding-block: 4px }

/* A label that sits beside its field. */
label.beside { display: flex; align-items: center; gap: 10px; font-weight: 400 }
label.beside select { width: auto }
