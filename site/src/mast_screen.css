.bench { display: grid; grid-template-columns: minmax(0, 1fr); gap: 1rem; align-items: start; scroll-margin-top: 10rem }

@media (min-width: 56rem) {
  .bench { grid-template-columns: minmax(0, 1fr) minmax(0, 1fr) }
}
