.exporting { width: min(660px, 100vw - 24px); max-width: none }
.flagged { padding: 12px 14px; border-radius: 9px; background: var(--destructive-soft) }
h3 { margin: 0 0 6px; font-size: 1rem; color: var(--destructive) }
ul { max-height: 30dvh; overflow-y: auto; margin: 0; padding-inline-start: 18px }
li + li { margin-top: 5px }

.files { display: grid; grid-template-columns: repeat(auto-fit, minmax(250px, 1fr)); gap: 8px }

.files button {
  justify-content: start;
  gap: 12px;
  height: auto;
  padding: 10px 14px;
  text-align: start;
  white-space: normal;
}

.files small { display: block; font-weight: 400; color: var(--muted-foreground) }
