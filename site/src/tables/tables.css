.tables {
  padding: 6px 18px 16px;
  background: var(--card);
  border: 1px solid var(--border);
  border-radius: 12px;
}

.tables :global(td .link) { text-decoration: none; text-align: start; font-weight: 500 }
.tables :global(td .link:hover) { text-decoration: underline }
.tables :global(tr:has([aria-current="true"])) { --row-background: var(--selected) }
