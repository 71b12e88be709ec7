<style>
  body { margin: 0; font: 11.5pt/1.4 system-ui, sans-serif; color: #14213d }
  article { max-width: 180mm; margin: 12mm auto; break-after: page }
  article:last-child { break-after: auto }
  header { padding: 6mm 8mm; border-bottom: 2mm solid #fcbf49; background: #14213d; color: white; print-color-adjust: exact }
  header p { margin: 0 }
  header p:first-child { color: #fcbf49; font-weight: 700; letter-spacing: 0.08em; text-transform: uppercase }
  h1 { margin: 0; font-size: 28pt }
  h2 { margin: 6mm 8mm 1mm; font-size: 13.5pt; break-after: avoid }
  ul { margin: 0 8mm; padding: 0; list-style: none }
  li { padding: 1mm 0; border-top: 1px solid #ccd; break-inside: avoid }
  footer { margin: 6mm 8mm; font-size: 9pt }
</style>
