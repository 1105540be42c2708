@import "stet/look";

/* The rust and amber of a pumpjack, on the warm grays of a lease road. */
@palette { color: #b45309; gray: warm }

.brand img { width: 2rem; height: 2rem }

.sign-in { width: 100%; max-width: 24rem; margin-inline: auto }
.signed-out { visibility: hidden }
.sign-in-again { width: 26rem; border: 0; background: none; box-shadow: none }
.sign-in-again[open] { display: grid; gap: 1rem }
.sign-in-again > .row { order: -1 }
.sign-in-again::backdrop { background: var(--background) }
fieldset[name=code] { display: contents }
