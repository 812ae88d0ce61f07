figure { --gap: .5rem; margin-inline: 0; scroll-margin-top: 4rem }
h2 { flex: 1 0 10rem }
.legend { --gap: .25rem 1rem; color: var(--muted-foreground); font-size: .8rem }
.segmented { flex-wrap: wrap }
.key::before { content: ""; display: inline-block; width: .6rem; height: .6rem; margin-inline-end: .35rem; border-radius: 2px; background: var(--tint) }
.is-transmit { --tint: var(--transmit) }
.is-stray { --tint: var(--stray) }
.is-receive { --tint: var(--receive) }
.is-clash { --tint: var(--clash) }
.is-warning { --tint: var(--caution) }
.is-spare { --tint: var(--spare) }

/* These heights match the lanes in frequency_line.stet. */
.lanes { display: flex; gap: .75rem }
.lane-names { flex: none; padding-top: 23px; color: var(--muted-foreground); font-size: 12px; line-height: 48px }
.lane-names > :last-child { margin-top: 33px; line-height: 16px }
