.bench { display: grid; grid-template-columns: minmax(0, 1fr); gap: 1rem; align-items: start; scroll-margin-top: 10rem }

@media (min-width: 56rem) {
  .bench { grid-template-columns: minmax(0, 1fr) minmax(0, 1fr); scroll-margin-top: 25rem }
}

.guide { padding: 1.25rem; border: 1px dashed var(--spare); border-radius: .65rem }
.is-clean { color: var(--clean) }
.is-clash { color: var(--clash) }
.has-warning { color: var(--caution) }
