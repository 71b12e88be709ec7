.overview { display: grid; grid-template-columns: minmax(0, 1fr); gap: 10px }
h2 { display: flex; align-items: center; gap: 8px; margin: 0; font-size: 1rem }
p { margin: 0 }
label { justify-content: space-between }

.hint {
  display: grid;
  grid-template-columns: auto 1fr;
  gap: 10px;
  align-items: center;
  padding-top: 10px;
  border-top: 1px solid var(--border);
  color: var(--muted-foreground);
  font-size: 0.9rem;
}
