.mast-cards { display: grid; grid-template-columns: repeat(auto-fill, minmax(min(19rem, 100%), 1fr)); gap: 1rem; padding: 0; list-style: none }
.mast-cards li { display: grid; margin: 0 }
.card { display: grid; grid-template-rows: 1fr; gap: 1rem; color: inherit; text-decoration: none; overflow-wrap: anywhere }
.card:hover { border-color: var(--primary) }
.heading { display: flex; align-items: start; gap: .75rem }
.emblem { display: grid; flex: none; place-items: center; width: 2.75rem; height: 2.75rem; border-radius: .6rem; background: color-mix(in srgb, var(--transmit) 12%, transparent); color: var(--transmit); font-size: 1.3rem }
.gauge { height: .5rem; margin-top: .25rem; overflow: hidden; border-radius: 1rem; background: var(--border) }
.gauge > div { height: 100%; background: var(--clean) }
.clashing { background: color-mix(in srgb, var(--clash) 12%, transparent); color: var(--clash) }
.caution { background: color-mix(in srgb, var(--caution) 12%, transparent); color: var(--caution) }
