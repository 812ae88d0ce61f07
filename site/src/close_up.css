.close-up { display: flex; flex-wrap: wrap; align-items: center; gap: .5rem 1rem; padding: .5rem .75rem; border-radius: .5rem; background: var(--muted); text-align: start }
svg { flex: 1; width: 7rem; height: 36px; border-bottom: 1px solid var(--muted-foreground) }
small { display: block; font-variant-numeric: tabular-nums }
.target { fill: var(--receive); fill-opacity: .35; stroke: var(--receive) }
.target.is-transmit { fill: var(--transmit); stroke: var(--transmit) }
.signal { fill: var(--clash); fill-opacity: .4; stroke: var(--clash) }
.signal.is-warning { fill: var(--caution); stroke: var(--caution); stroke-dasharray: 3 2 }
