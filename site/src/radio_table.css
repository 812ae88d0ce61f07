.note { display: block; max-width: 22rem; color: var(--muted-foreground); font-weight: normal; white-space: pre-line; overflow-wrap: anywhere }
