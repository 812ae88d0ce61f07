@import "stet/look";

@palette { color: #1d5fb8; gray: cool }

:root {
  --clean: light-dark(#12703f, #5fd394);
  --clash: light-dark(#c0262d, #ff8585);
  --caution: light-dark(#7b3fc4, #c5a3ff);  /* A warning. Amber is taken, by the stray signals. */
  --transmit: light-dark(#1d5fb8, #7db2ff);
  --receive: light-dark(#0b7f86, #4fd0d6);
  --spare: light-dark(#b9c1cd, #4d5766);
  --stray: light-dark(#b9770e, #e9b04a);
}

h1, h2, h3, hgroup p { overflow-wrap: anywhere }
.chips { display: grid; grid-template-columns: repeat(auto-fill, minmax(5.75rem, 1fr)); grid-auto-rows: max-content; gap: .4rem }

/* A radio's number, which is the same on the frequency line, in a clash and in the table. */
.tag { display: inline-block; min-width: 1.25rem; padding-inline: .3rem; border-radius: 1rem; background: var(--foreground); color: var(--background); font-size: .72rem; font-weight: 650; line-height: 1.25rem; text-align: center }
.tag.on-trial { background: var(--transmit) }

.field-row { display: grid; grid-template-columns: repeat(auto-fit, minmax(7rem, 1fr)); gap: .75rem }

.entrance { max-width: 28rem; padding-top: 10vh }
.entrance > .brand { display: flex; gap: .5rem; align-items: center; justify-content: center; font-size: 1.5rem; font-weight: 650; text-decoration: none }
.sign-in { width: 100%; max-width: 24rem; margin-inline: auto }
.signed-out { visibility: hidden }
.sign-in-again { width: 26rem; border: 0; background: none; box-shadow: none }
.sign-in-again[open] { display: grid; gap: 1rem }
.sign-in-again > .row { order: -1 }
.sign-in-again::backdrop { background: var(--background) }
fieldset[name=code] { display: contents }
