@import "stet/look";

/* The red earth of the northern rangelands. */
@palette { color: #a3431f; gray: warm }

.sign-in { width: 100%; max-width: 24rem; margin-inline: auto }
.signed-out { visibility: hidden }
.sign-in-again { width: 26rem; border: 0; background: none; box-shadow: none }
.sign-in-again[open] { display: grid; gap: 1rem }
.sign-in-again > .row { order: -1 }
.sign-in-again::backdrop { background: var(--background) }
fieldset[name=code] { display: contents }

:root {
  --font-heading: "Iowan Old Style", Charter, Georgia, "Noto Serif", serif;
  --font-size: 16px;
}

.brand { font-family: var(--font-heading) }
.account { text-decoration: none }
.short-form { max-width: 28rem }
.columns { align-items: start }
main { overflow-wrap: anywhere }
.titled { display: grid }
