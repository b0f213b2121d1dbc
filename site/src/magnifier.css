.magnifier {
  display: grid;
  grid-template-columns: minmax(0, 1.15fr) minmax(0, 1fr);
  align-items: center;
  align-content: space-between;
  gap: 6px 14px;
  min-height: 262px;
}

.glass { padding: 5px }
.boxed { margin: 0; color: var(--muted-foreground) }

.lamps { display: grid; gap: 3px; margin: 0 0 6px; padding: 0; list-style: none }
.lamps li { position: relative; display: grid; margin: 0; padding-inline-start: 20px; font-size: 13px; line-height: 1.12 }
.lamps small, .gauge small { color: var(--muted-foreground); font-size: 11.5px }

.lamps li::before {
  content: "";
  position: absolute;
  inset: 2px auto auto 0;
  box-sizing: border-box;
  width: 13px;
  height: 13px;
  border: 2px solid var(--hold);
  border-radius: 50%;
}

.lamps li[aria-current="true"]::before {
  background: var(--hold);
  box-shadow: 0 0 0 3px color-mix(in srgb, var(--hold) 35%, transparent);
}

.gauge { display: grid; grid-template-columns: 2.4em 1fr 3.9em; align-items: center; gap: 0 4px; font-size: 12px; line-height: 1.2 }
.gauge small { grid-column: 1 / -1; margin-bottom: 2px }
.bar { overflow: hidden; height: 7px; border-radius: 4px; background: var(--muted) }
.bar div { height: 100%; background: var(--foreground) }
.force { text-align: end; white-space: nowrap; font-variant-numeric: tabular-nums }

.swings { grid-column: 1 / -1; margin: 0 }
.swings svg { display: block; width: 100%; height: clamp(62px, 22vh - 114px, 130px) }
.swings figcaption { margin: 0; color: var(--muted-foreground); font-size: 11.5px }
.play { fill: var(--loose); opacity: 0.16 }
.beak-line { stroke: var(--muted-foreground); stroke-dasharray: 3 3; vector-effect: non-scaling-stroke }
polyline { fill: none; stroke: var(--hold); stroke-width: 2.5; stroke-linecap: round; stroke-linejoin: round; vector-effect: non-scaling-stroke }
.pecks { stroke: var(--foreground); stroke-width: 7; stroke-linecap: round; vector-effect: non-scaling-stroke }

/* Forced colors take away any background that isn't one of the system's own. */
@media (forced-colors: active) {
  .lamps li[aria-current="true"]::before { background: CanvasText; outline: 2px solid CanvasText; outline-offset: 1px }
  .bar { outline: 1px solid CanvasText }
  .bar div { background: CanvasText }
}
