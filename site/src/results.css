.results { display: grid; grid-template-columns: minmax(0, 1fr); gap: 10px }

header { display: flex; flex-wrap: wrap; align-items: center; gap: 0 10px }
h2 { margin: 0; font-size: 22px }
p { margin: 0 }
header p { flex: 1; color: var(--muted-foreground); font-size: 12.5px }

.records { display: grid; grid-template-columns: repeat(auto-fit, minmax(min(290px, 100%), 1fr)); gap: 10px; margin: 0; padding: 0; list-style: none }
.record { position: relative; margin: 0; padding: 8px 12px; border-inline-start: 6px solid var(--wood); border-radius: 8px; background: var(--muted) }
.record button { position: absolute; inset: 6px 8px auto auto; border: 1px solid var(--border); background: var(--card) }
h3 { margin: 0 0 6px; font: bold 16px var(--font-heading) }

.result { font-variant-numeric: tabular-nums }
.phrase { white-space: nowrap }
.runner::before { content: ""; display: inline-block; width: 9px; height: 9px; margin-inline-end: 6px; border-radius: 50%; background: var(--coat) }

@media (max-width: 620px) {
  header { justify-content: space-between }
  header p { flex-basis: 100%; order: 1 }
}
