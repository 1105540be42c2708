@import "stet/look";

/* The rust and amber of a pumpjack, on the warm grays of a lease road. */
@palette { color: #b45309; gray: warm }

.brand img { width: 2rem; height: 2rem }

.job-heading { display: flex; align-items: center; gap: 1rem }
.job-heading > div:nth-child(2) { flex: 1; min-width: 0 }
.job-heading h3 { font-size: 1.2rem }
.notes { max-width: 70ch; white-space: pre-line; overflow-wrap: anywhere }
.pair { display: grid; grid-template-columns: 1fr 1fr; gap: 1rem }

.sign-in { width: 100%; max-width: 24rem; margin-inline: auto }
.signed-out { visibility: hidden }
.sign-in-again { width: 26rem; border: 0; background: none; box-shadow: none }
.sign-in-again[open] { display: grid; gap: 1rem }
.sign-in-again > .row { order: -1 }
.sign-in-again::backdrop { background: var(--background) }
fieldset[name=code] { display: contents }
