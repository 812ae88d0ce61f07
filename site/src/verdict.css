.verdict { --tint: var(--muted-foreground); border-color: var(--tint) }
.verdict.is-clean { --tint: var(--clean) }
.verdict.is-clash { --tint: var(--clash) }
.verdict.has-warning { --tint: var(--caution) }
h2 { display: flex; align-items: center; gap: .5rem; color: var(--tint) }
