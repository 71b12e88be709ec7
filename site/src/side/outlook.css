.outlook { --fill: light-dark(#7fd1a0, #2f8f5b) }
.lossy { --fill: light-dark(#f8d57e, #b98a22) }
.flagged { --fill: var(--alarm) }

.minutes {
  display: grid;
  grid-template-columns: repeat(21, minmax(0, 1fr));
  gap: 2px;
  padding-bottom: 20px;
}

.minutes button {
  position: relative;
  min-width: 0;
  min-height: 0;
  height: 24px;
  padding: 0;
  border-radius: 3px;
  background: var(--fill);
}

/* The stripes tell a flag from the rest without relying on color. */
.minutes .flagged, i.flagged {
  background: repeating-linear-gradient(135deg, var(--fill) 0 4px, #ffffff55 4px 6px), var(--fill);
}

.minutes button:hover { filter: brightness(0.9) }

.minutes [aria-pressed="true"] {
  outline: 2px solid var(--foreground);
  outline-offset: 1px;
  z-index: 1;
}

.minutes span {
  position: absolute;
  top: 28px;
  left: 50%;
  translate: -50%;
  font-size: 0.72rem;
  color: var(--muted-foreground);
}

p {
  display: flex;
  justify-content: center;
  gap: 14px;
  margin: 0;
  font-size: 0.75rem;
  color: var(--muted-foreground);
}

i {
  display: inline-block;
  width: 9px;
  height: 9px;
  margin-inline-end: 5px;
  border-radius: 2px;
  background: var(--fill);
}
