figure { --gap: .5rem; margin: 0 }
figcaption { --gap: .25rem 1rem; color: var(--muted-foreground); font-size: .8rem }
.segmented { flex-wrap: wrap }
.key::before { content: ""; display: inline-block; width: .6rem; height: .6rem; margin-inline-end: .35rem; border-radius: 2px; background: var(--tint) }
.is-transmit { --tint: var(--transmit) }
.is-stray { --tint: var(--stray) }
.is-receive { --tint: var(--receive) }
.is-clash { --tint: var(--clash) }
.is-spare { --tint: var(--spare) }
