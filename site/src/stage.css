svg {
  display: block;
  width: 100%;
  background: radial-gradient(120% 90% at 50% 20%, #22595a, var(--baize) 70%, #102f30);
  user-select: none;
}

.wood { fill: var(--wood) }
.gloss { fill: white; opacity: var(--gloss) }
.shade { fill: black; opacity: 0.16 }
.foot { fill: #b9814a }
.foot-rim { fill: #8e5a30 }

.wire { fill: none; stroke: var(--brass); stroke-width: 0.7; opacity: 0.75 }
.felt { fill: #d9604c }

.rider { cursor: pointer; outline: none }
.reach { fill: transparent }
.rider:hover .reach { fill: rgb(255 255 255 / 0.07) }
.rider:focus-visible .reach { stroke: var(--cream); stroke-width: 1.5 }
