ol, ul { display: grid; margin: 0; padding: 0; list-style: none; overflow-wrap: anywhere }
ol { gap: 1rem }
ol > li { display: grid; gap: .5rem; padding-top: 1rem; border-top: 1px solid var(--border) }
ul { gap: .25rem; font-size: .875rem }
li { margin: 0 }
p { font-weight: 550 }
