svg {
  display: block;
  width: 100%;
  background: linear-gradient(#14383c, #235c58 75%, #2c6a5f);
  user-select: none;
  touch-action: none;
}

.wood { fill: var(--wood) }
.gloss { fill: white; opacity: var(--gloss) }
.shade { fill: black; opacity: 0.16 }
.foot { fill: #b9814a }
.foot-rim { fill: #8e5a30 }
.numeral { fill: #35200f; font: bold 14px var(--font-heading); text-anchor: middle }

.lens { fill: rgb(255 255 255 / 0.12); stroke: var(--cream); stroke-width: 1.1 }
.wire { fill: none; stroke: var(--brass); stroke-width: 0.7; opacity: 0.75 }
.felt { fill: #d9604c }

.rider { cursor: pointer; outline: none }
.lifted { opacity: 0.3 }
.landing { fill: rgb(255 255 255 / 0.14); stroke: var(--cream); stroke-dasharray: 4 3 }
.reach { fill: transparent }
.rider:hover .reach { fill: rgb(255 255 255 / 0.07) }
.rider:focus-visible .reach { stroke: var(--cream); stroke-width: 1.5 }

/* The pole goes round first, and then its birds right themselves. */
.turned { transform: rotate(180deg) }
.turned .swivel { transform: scaleY(-1) }

@media (prefers-reduced-motion: no-preference) {
  .mast { transition: transform 600ms cubic-bezier(0.5, 0, 0.25, 1) }
  .swivel { transition: transform 280ms ease-in-out 380ms }
}
