@import "stet/look";

@palette { color: #1d5fb8; gray: cool }

.field-row { display: grid; grid-template-columns: repeat(auto-fit, minmax(7rem, 1fr)); gap: .75rem }

.entrance { padding-top: 10vh }
.entrance > .brand { display: flex; gap: .5rem; align-items: center; justify-content: center; font-size: 1.5rem; font-weight: 650; text-decoration: none }
.sign-in { width: 100%; max-width: 24rem; margin-inline: auto }
.signed-out { visibility: hidden }
.sign-in-again { width: 26rem; border: 0; background: none; box-shadow: none }
.sign-in-again[open] { display: grid; gap: 1rem }
.sign-in-again > .row { order: -1 }
.sign-in-again::backdrop { background: var(--background) }
fieldset[name=code] { display: contents }
