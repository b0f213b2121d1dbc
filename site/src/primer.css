.primer { grid-column: 1 / -1; padding: 20px 0 }
h2 { margin: 0 0 12px; font-size: 22px }
h3 { margin: 0 0 2px; font: bold 17px var(--font-heading) }
p { margin: 0; line-height: 1.4 }
.aside { margin-top: 14px; color: var(--muted-foreground) }

ol { display: grid; grid-template-columns: repeat(4, 1fr); gap: 16px; margin: 0; padding: 0; list-style: none }
li { display: grid; grid-template-columns: 100px 1fr; align-items: start; gap: 12px; margin: 0 }
svg { border-bottom: 4px solid var(--hold); border-radius: 8px; background: #1c4c4b; fill: var(--wood) }

@media (max-width: 1150px) { ol { grid-template-columns: 1fr 1fr } }
@media (max-width: 620px) { ol { grid-template-columns: 1fr } }
