svg {
  display: block;
  width: 100%;
  height: auto;
  overflow: visible;
}

path {
  stroke-linecap: round;
  stroke-linejoin: round;
}

.blade {
  fill: var(--leaf);
  stroke: var(--leaf-ink);
  stroke-width: 1.25;
  vector-effect: non-scaling-stroke;
}

.behind .blade { fill: var(--leaf-behind) }
.fold { fill: #0c2a1a; opacity: 0.13 }
.veins { fill: none; stroke: var(--vein); stroke-width: 0.9; opacity: 0.55 }
.midrib { fill: var(--vein) }
.stalk { stroke: var(--stem); stroke-width: 4 }
.placed .stalk { stroke-width: 7 }
.placed .blade { stroke-width: 0.8 }
.stem { fill: none; stroke: var(--stem); stroke-width: 5 }
.node { fill: var(--stem) }
.tape { fill: var(--tape); stroke: var(--rule); stroke-width: 0.75 }

.lens {
  overflow: hidden;
  border: 2px solid var(--brass);
  border-radius: 50%;
  background: var(--glass);
}

.dashed-leaf {
  fill: none;
  stroke: var(--wrong);
  stroke-width: 2;
  stroke-dasharray: 5 4;
}

/* Each kind of picture fits the same square. */
.feature-picture { position: relative; width: 100%; aspect-ratio: 1 }
.feature-picture svg { position: absolute; height: 100% }

/* A new sprig's leaves open from their stalks, from the lowest up. */
@media (prefers-reduced-motion: no-preference) {
  .unfurling { transform-origin: 0 30px; animation: unfurl 380ms ease-out backwards }
}

@keyframes unfurl {
  from { scale: 0.1 0.4; opacity: 0 }
}
