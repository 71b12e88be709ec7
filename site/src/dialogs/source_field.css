.source {
  --code-max-height: min(300px, 34dvh);
  display: grid;
  grid-template-columns: minmax(0, 1fr);
  gap: 10px;
}

.about {
  display: flex;
  flex-wrap: wrap;
  align-items: center;
  justify-content: space-between;
  gap: 8px;
}

p { margin: 0 }
small { display: block; margin-top: 3px; color: var(--muted-foreground) }
