.workshop { display: grid; align-content: space-between; gap: 6px; min-width: 0 }

header { display: flex; align-items: center; gap: 4px }
h2 { display: flex; align-items: center; gap: 8px; margin: 0 auto 0 0; font-size: 22px }
h2::before { content: ""; width: 13px; height: 13px; border-radius: 50%; background: var(--coat) }

.dial { gap: 0 }
.dial span { display: flex; align-items: baseline; gap: 6px; white-space: nowrap }
.dial small { font-weight: normal; line-height: 1.1; white-space: normal }
.dial output { margin-inline-start: auto; font-size: 13px; font-variant-numeric: tabular-nums }
.dial input, .hang-at input { width: 100%; height: 24px; min-height: 0; margin: 0 }

.hang-at { display: grid; grid-template-columns: auto minmax(0, 1fr) 6.6em; align-items: center; gap: 8px; white-space: nowrap }
.hang-at output { font-size: 13px; font-variant-numeric: tabular-nums; text-align: end }

.places { display: flex; align-items: center; justify-content: space-between; gap: 8px }
.places button { min-width: 32px; padding-inline: 7px }
