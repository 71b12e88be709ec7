.flags { display: grid; gap: 8px; margin: 0; padding: 0; list-style: none }

li {
  margin: 0;
  padding: 9px 10px;
  border-radius: 9px;
  background: var(--destructive-soft);
  font-size: 0.92rem;
}

header { display: flex; align-items: start; justify-content: space-between; gap: 8px }
.count { flex: none; padding: 0 7px; border-radius: 9px; background: #b3202f; color: white; font-size: 0.78rem }
strong { display: flex; align-items: center; gap: 6px; color: var(--destructive) }
p { margin: 1px 0 6px; text-wrap: wrap }
.buttons { display: flex; flex-wrap: wrap; align-items: center; gap: 4px 10px }
.shows { display: flex; gap: 10px }
.link { font-size: 0.82rem }
.remedy { background: var(--card); box-shadow: 0 0 0 1px var(--border); font-weight: 600 }
