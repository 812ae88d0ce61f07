.verdict { --tint: var(--clash); border-color: var(--tint) }
.verdict.is-clean { --tint: var(--clean) }
h2 { display: flex; align-items: center; gap: .5rem; color: var(--tint) }
