.masthead {
  display: flex;
  align-items: center;
  gap: 12px;
  padding: 8px 20px;
  background: #14213d;
  color: white;
  border-bottom: 3px solid #fcbf49;
}

.logo {
  display: grid;
  place-items: center;
  flex: none;
  width: 36px;
  height: 36px;
  border-radius: 9px;
  background: #fcbf49;
  color: #14213d;
  font-size: 20px;
}

hgroup { min-width: 0; margin-inline-end: auto }
h1 { margin: 0; font-size: 1.05rem; line-height: 1.25 }
hgroup p { margin: 0; font-size: 0.8rem; color: #c3cce2 }
h1, hgroup p { overflow: hidden; text-overflow: ellipsis; white-space: nowrap }

main {
  --background: var(--card);
  display: grid;
  grid-template-columns: minmax(0, 1fr) 370px;
  grid-template-rows: auto 1fr;
  align-items: start;
  gap: 14px;
  max-width: 1900px;
  margin-inline: auto;
  padding: 14px 20px 40px;
}

aside {
  grid-area: 1 / 2 / span 2;
  position: sticky;
  top: 14px;
  max-height: calc(100dvh - 28px);
  overflow-y: auto;
  padding: 14px 16px;
  background: var(--card);
  border: 1px solid var(--border);
  border-radius: 12px;
}

.load { background: #ffffff1f }
.load:hover { background: #ffffff33 }
.export { background: #fcbf49; color: #14213d; font-weight: 600 }
.export:hover { background: #ffd277 }
.count { padding: 0 7px; border-radius: 9px; background: #b3202f; color: white; font-size: 0.78rem }

@media (width < 1000px) {
  main { grid-template-columns: minmax(0, 1fr); grid-template-rows: none; padding: 10px 8px 30px; gap: 10px }
  aside { grid-area: auto; position: static; max-height: none }

  /* The selected train stays at hand, whether it was picked on the chart or far down a table. */
  aside.has-train {
    position: fixed;
    inset: auto 0 0;
    z-index: 5;
    max-height: 38dvh;
    border-radius: 14px 14px 0 0;
    box-shadow: 0 -6px 24px #0003;
  }

  main:has(.has-train) { padding-bottom: 40dvh }
}

@media (width < 700px) {
  .masthead { gap: 4px; padding-inline: 10px }
  .logo, .label { display: none }
  h1 { font-size: 0.95rem }
  .load, .export { padding-inline: 8px }
}
