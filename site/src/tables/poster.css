.poster {
  overflow: hidden;
  border-radius: 8px;
  background: #fffdf7;
  color: #14213d;
  box-shadow: 0 0 0 1px #14213d22, 0 6px 18px #14213d1a;
}

header {
  position: relative;
  padding: 18px 24px;
  background: #14213d;
  color: white;
  border-bottom: 5px solid #fcbf49;
}

header p { margin: 0 }

header p:first-child {
  color: #fcbf49;
  font-weight: 700;
  letter-spacing: 0.08em;
  text-transform: uppercase;
}

h2 { margin: 0; font-size: 2rem; line-height: 1.2 }

.draft {
  position: absolute;
  top: 16px;
  right: 18px;
  padding: 0 10px;
  border: 2px solid #ff9aa4;
  border-radius: 5px;
  color: #ff9aa4;
  font-weight: 700;
  text-transform: uppercase;
  rotate: 4deg;
}

.topics { columns: 24rem; column-gap: 32px; padding: 20px 24px 4px }
.topics > p { margin: 0 0 16px }
section { break-inside: avoid; margin-bottom: 18px }
h3 { display: flex; align-items: center; gap: 8px; margin: 0 0 4px; font-size: 1.02rem }
:is(.topic-earlier, .topic-last_trains, .topic-withdrawn) h3 { color: #b3202f }
ul { margin: 0; padding: 0; list-style: none }
li { margin: 0; padding: 4px 0; border-top: 1px solid #14213d1f }
footer { padding: 0 24px 14px; font-size: 0.82rem; color: #56607a }
