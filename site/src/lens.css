.lens {
  display: block;
  width: 100%;
  border-radius: 50%;
  background: radial-gradient(circle at 35% 30%, #2c6a5f, var(--baize) 75%);
  box-shadow: 0 0 0 4px var(--brass), 0 0 0 5px var(--dark-brass), 0 6px 14px rgb(0 0 0 / 0.35);
}

.bore { fill: #3d2c08 }
.walls { fill: var(--brass); stroke: var(--dark-brass); stroke-width: 0.1 }
.coil { fill: none; stroke: #c5ced2; stroke-width: 0.5; stroke-linejoin: round }
.wood { fill: var(--wood) }
.grain { fill: none; stroke: rgb(70 35 5 / 0.4); stroke-width: 0.18; stroke-linecap: round }
.bite { fill: var(--hold); fill-opacity: 0.75; stroke: white; stroke-width: 0.15 }
