.overview { display: grid; grid-template-columns: minmax(0, 1fr); gap: 10px }
h2 { display: flex; align-items: center; gap: 8px; margin: 0; font-size: 1rem }
p { margin: 0 }
label { justify-content: space-between }
