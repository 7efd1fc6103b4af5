@import "stet/look";

/* Red earth. The build works out the page's other colors from this one. */
@palette { color: #b4490f; gray: warm }

:root {
  --font-size: 15px;
  --font-heading: "Iowan Old Style", Charter, "Bitstream Charter", Georgia, serif;
}

/* A title, a note or a name may have no spaces, and could turn up in any element. */
body { overflow-wrap: anywhere }

/* These parts would keep one on a single line. */
.wrap, .list small, [role="tab"], [role="option"], .account-link { white-space: normal }
.wrap { min-width: 5rem }
[role="tablist"] { flex-wrap: wrap }
[role="tab"] { max-width: 100%; height: auto; text-align: start }
.shell > header { min-height: fit-content }

.account-link {
  display: flex;
  max-width: 20vw;
  gap: 0.5rem;
  align-items: center;
  color: inherit;
  text-decoration: none;
}

.columns.top { align-items: start; margin-top: 1.25rem }

.field-pair {
  display: grid;
  grid-template-columns: repeat(auto-fit, minmax(11rem, 1fr));
  gap: 1rem;
}

.newcomers { max-width: none }
a.row-link { color: var(--primary-text); font-weight: 500 }
.short-form { max-width: 32rem }

.sign-in { width: 100%; max-width: 24rem; margin-inline: auto }
.signed-out { visibility: hidden }
.sign-in-again { width: 26rem; border: 0; background: none; box-shadow: none }
.sign-in-again[open] { display: grid; gap: 1rem }
.sign-in-again > .row { order: -1 }
.sign-in-again::backdrop { background: var(--background) }
fieldset[name=code] { display: contents }

.cards { display: grid; gap: 0.75rem; margin-top: 1.25rem; padding: 0; list-style: none }
.cards > li { margin: 0 }

.named-stop { display: inline-flex; gap: 0.5rem; align-items: center }

.stop-number {
  display: inline-grid;
  flex: none;
  place-items: center;
  width: 1.5rem;
  height: 1.5rem;
  border: 1.5px solid var(--muted-foreground);
  border-radius: 50%;
  color: var(--muted-foreground);
  font-size: 0.75rem;
  font-weight: 700;
}

.stop-number.confirmed {
  border-color: var(--primary);
  background: var(--primary);
  color: var(--primary-foreground);
}
