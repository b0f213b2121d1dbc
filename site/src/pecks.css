.dent { fill: #4a2408 }
.burst { fill: none; stroke: #ffe9a3; stroke-width: 0.9; stroke-linecap: round }
