@import "stet/look";

/* Red earth. The build works out the page's other colors from this one. */
@palette { color: #b4490f; gray: warm }

:root { --font-heading: "Iowan Old Style", Charter, "Bitstream Charter", Georgia, serif }

.account-link { display: flex; gap: 0.5rem; align-items: center; color: inherit; text-decoration: none }
.columns.top { align-items: start }
.short-form { max-width: 32rem }

.sign-in { width: 100%; max-width: 24rem; margin-inline: auto }
.signed-out { visibility: hidden }
.sign-in-again { width: 26rem; border: 0; background: none; box-shadow: none }
.sign-in-again[open] { display: grid; gap: 1rem }
.sign-in-again > .row { order: -1 }
.sign-in-again::backdrop { background: var(--background) }
fieldset[name=code] { display: contents }
