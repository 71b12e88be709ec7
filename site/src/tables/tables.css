.tables {
  padding: 6px 18px 16px;
  background: var(--card);
  border: 1px solid var(--border);
  border-radius: 12px;
}

.tables :global(td .link) { text-decoration: none; white-space: nowrap; font-weight: 500 }
.tables :global(td .link.series) { color: var(--primary-text); white-space: normal; text-align: start }
.tables :global(td) { white-space: normal }
.tables :global(td .link:hover) { text-decoration: underline }
.tables :global(tr:has([aria-current="true"])) { --row-background: var(--selected) }

.tables :global([role="tabpanel"]) {
  display: grid;
  grid-template-columns: minmax(0, 1fr);
  gap: 8px;
  padding-top: 12px;
}
