.coat { fill: var(--coat) }
.wing, .tail { fill: var(--wing) }
.crest { fill: var(--crest) }
.breast, .eye { fill: var(--cream) }
.beak { fill: #f3e2b3; stroke: #b89a55; stroke-width: 0.3; stroke-linejoin: round }
.pupil { fill: var(--ink) }
.eyelid { fill: none; stroke: var(--ink); stroke-width: 1.1; stroke-linecap: round }
.bars { fill: none; stroke: var(--cream); stroke-width: 1.2; stroke-linecap: round }
.coil { fill: none; stroke: #c5ced2; stroke-linejoin: round; stroke-linecap: round }
.sleeve, .washer { fill: var(--brass); stroke: var(--dark-brass); stroke-width: 0.45 }
.shine { fill: #fff3c4; opacity: 0.8 }
