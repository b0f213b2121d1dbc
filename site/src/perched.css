.lens { fill: rgb(255 255 255 / 0.12); stroke: var(--cream); stroke-width: 1.1 }
.tag { text-anchor: middle }
.name { fill: color-mix(in srgb, var(--coat) 55%, white); font: italic 13px var(--font-heading) }
.invitation rect { fill: var(--cream) }
.invitation text { fill: var(--ink); font-size: 10px; font-weight: 700 }
.wire { fill: none; stroke: var(--brass); stroke-width: 0.7; opacity: 0.75 }
.felt { fill: #d9604c }

/* A finger on a bird doesn't scroll the page. Chromium ignores touch-action on a shape that's inline. */
.rider { display: block; cursor: pointer; outline: none; touch-action: none }
.reach { fill: transparent }
.rider:hover .reach { fill: rgb(255 255 255 / 0.07) }
.rider:focus-visible .reach { stroke: var(--cream); stroke-width: 1.5 }

/* A bird rights itself as its pole finishes turning. */
.righted { transform: scaleY(-1) }

@media (prefers-reduced-motion: no-preference) {
  .swivel { transition: transform 280ms ease-in-out 380ms }
}
