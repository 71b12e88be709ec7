.loading { width: min(820px, 100vw - 24px); max-width: none }
.settings { display: grid; grid-template-columns: minmax(0, 1fr) auto; align-items: end; gap: 12px }
.settings label { margin: 0 }
.example { margin-inline-end: auto }

@media (width < 700px) {
  .settings { grid-template-columns: minmax(0, 1fr) }
}
