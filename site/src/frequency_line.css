svg { display: block; width: 100%; height: 216px; font-size: 11px; font-variant-numeric: tabular-nums }
text { text-anchor: middle }

.track { fill: var(--muted) }
.grid { stroke: var(--border) }
.axis { stroke: var(--muted-foreground) }
.tick { fill: var(--muted-foreground) }
.at-start { text-anchor: start }
.at-end { text-anchor: end }

.lane-transmit { color: var(--transmit) }
.lane-stray { color: var(--stray) }
.lane-receive { color: var(--receive) }

/* The stroke keeps a band in sight when it's narrower than a pixel. */
.mark { fill: currentColor; fill-opacity: .7; stroke: currentColor; stroke-width: 1.5; cursor: zoom-in }
.mark.is-faded { opacity: .35 }
.mark.is-clash { color: var(--clash); opacity: 1 }
.mark.is-warning { color: var(--caution) }
.mark:hover { stroke-width: 4; opacity: 1 }
.spare { fill: var(--spare); stroke: var(--spare); stroke-width: .3 }

.number line { stroke: var(--spare) }
.number circle { fill: var(--foreground) }
.number.on-trial circle { fill: var(--transmit) }
.number text { fill: var(--background); font-weight: 650 }

.clash-lines { stroke: var(--clash) }
.warning-lines { stroke: var(--caution) }
.warning-lines.is-faded { opacity: .35 }
.cause { stroke-width: 1.5; stroke-linecap: round }
.hit { stroke-width: 16; stroke-linecap: round; stroke-opacity: .25 }

/* A warning is dashed, so that it doesn't take color to tell it from a clash. */
.warning-lines line { stroke-dasharray: 4 3; stroke-linecap: butt }
