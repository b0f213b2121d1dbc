p { margin: 0; font-variant-numeric: tabular-nums; text-align: center; pointer-events: none }

/* It sits just above the bird's name, and shrinks with a narrow compartment. */
.timer {
  position: absolute;
  inset: auto 1px 34px;
  padding: 2px 0;
  border-radius: 4px;
  background: #35200f;
  color: var(--cream);
  font-size: min(11px, 20cqw);
  line-height: 1.05;
}

.timer strong { display: block; font-size: min(13.5px, 21cqw) }
.timer.running { background: var(--cream); color: var(--ink) }

/* A place lies over its pole's upper stand, where it can't hide a bird. */
.placings { position: absolute; inset: 1% 0 auto; display: grid; grid-template-columns: repeat(4, 1fr); justify-items: center; pointer-events: none }
.placing { padding: 0.15em 0.6em; border-radius: 1em; background: var(--cream); color: var(--ink); font-size: 16px; line-height: 1.3; white-space: nowrap }
.placing.first { background: var(--brass) }

@media (max-width: 620px) {
  .placing { padding-inline: 0.4em; font-size: 12px }
}
