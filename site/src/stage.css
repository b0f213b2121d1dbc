.stage { position: relative }

.notice {
  position: absolute;
  top: 14%;
  left: 50%;
  width: max-content;
  max-width: 90%;
  margin: 0;
  padding: 8px 18px;
  translate: -50%;
  border-radius: 20px;
  background: var(--cream);
  color: var(--ink);
  font: italic 16px var(--font-heading);
  pointer-events: none;
}

.notice:empty { padding: 0 }

svg {
  display: block;
  width: 100%;
  background: linear-gradient(#14383c, #235c58 75%, #2c6a5f);
  user-select: none;
}

.wood { fill: var(--wood) }
.gloss { fill: white; opacity: var(--gloss) }
.shade { fill: black; opacity: 0.16 }
.foot { fill: #b9814a }
.foot-rim { fill: #8e5a30 }
.numeral { fill: #35200f; font: bold 14px var(--font-heading); text-anchor: middle }

.landing { fill: rgb(255 255 255 / 0.14); stroke: var(--cream); stroke-dasharray: 4 3 }

.turned { transform: rotate(180deg) }

@media (prefers-reduced-motion: no-preference) {
  .mast { transition: transform 600ms cubic-bezier(0.5, 0, 0.25, 1) }
}
