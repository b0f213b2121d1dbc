header { display: flex; flex-wrap: wrap; align-items: center; gap: 0 10px; margin-bottom: 4px }
h2 { margin: 0; font-size: 18px }
p { margin: 0; color: var(--muted-foreground); font-size: 12.5px }
.winder { display: flex; align-items: center; gap: 8px; margin-inline-start: auto; font-size: 12.5px; white-space: nowrap }
.winder input { width: 130px; height: 24px; min-height: 0; margin: 0 }

.lane {
  display: grid;
  grid-template-columns: 4.6em minmax(0, 1fr) 3.3em 4.6em 4.6em;
  align-items: center;
  font-size: 12.5px;
}

.lane > span { position: relative; padding-inline-end: 4px; text-align: end; font-variant-numeric: tabular-nums }
.lane.chosen, .lane.chosen button { font-weight: 700 }
.lane button { display: flex; align-items: center; justify-content: start; gap: 5px; min-height: 0; padding: 0; font-size: inherit; line-height: 1.4 }
.lane button::before { content: ""; flex: none; width: 8px; height: 8px; border-radius: 50%; background: var(--coat) }
.heads > span { color: var(--muted-foreground); font-size: 11px; white-space: nowrap }

/* The paper is the same color in the dark. */
svg, .ruler { display: block; width: 100%; background-color: #f8efd5 }
svg { height: clamp(21px, 6.5vh - 31px, 38px); border-top: 1px solid #e9dcb8 }
.chosen svg { background-color: color-mix(in srgb, var(--coat) 20%, #f8efd5) }

.marks {
  stroke: color-mix(in srgb, var(--coat) 45%, var(--wing));
  stroke-width: 2.5;
  vector-effect: non-scaling-stroke;
}

.ruler { position: relative; overflow: hidden; height: 18px }

.ruler span {
  position: absolute;
  bottom: 0;
  padding-inline-start: 3px;
  border-inline-start: 1px solid #8a7a55;
  color: #66583a;
  font-size: 10.5px;
  line-height: 14px;
  white-space: nowrap;
}

/* On a phone the figures are given just for the chosen bird, on a line below its lane. */
@media (max-width: 620px) {
  .lane { grid-template-columns: 4.6em repeat(3, 1fr) }
  .lane > svg, .ruler { grid-column: 2 / -1 }
  .lane > span { display: none }
  .heads > span:first-child, .lane.chosen > span { display: block }
  .lane.chosen > svg + span { grid-column: 2 }
  .lane.chosen > span { padding-block: 2px; font-weight: normal; text-align: center; white-space: nowrap }
  .lane .unit { position: static; width: auto; height: auto; margin: 0; clip: auto; clip-path: none }
}
