input[type=search] { flex: 1; width: 8rem }
.scrolling { max-height: min(23.5rem, 55vw); overflow-y: auto; margin: -4px; padding: 4px }

.channel {
  --tint: var(--muted-foreground);
  display: grid;
  grid-template-columns: minmax(0, 1fr) auto;
  align-items: center;
  align-content: start;
  gap: 0 .25rem;
  padding: .35rem .5rem;
  border: 1px solid color-mix(in srgb, var(--tint) 30%, transparent);
  border-radius: .5rem;
  background: color-mix(in srgb, var(--tint) 8%, transparent);
  color: var(--tint);
  font-size: .85rem;
  text-align: start;
}
.channel strong { overflow: hidden; text-overflow: ellipsis; white-space: nowrap }
.channel small { font-variant-numeric: tabular-nums }
.used-on { grid-column: 1 / -1; margin-top: .2rem; color: var(--foreground); font-size: .75rem; line-height: 1.25; white-space: normal; overflow-wrap: anywhere }
.channel:hover { border-color: var(--tint) }
.channel[aria-pressed=true] { box-shadow: 0 0 0 2px var(--tint) }
.is-clean { --tint: var(--clean) }
.is-clash { --tint: var(--clash) }
.has-warning { --tint: var(--caution) }
