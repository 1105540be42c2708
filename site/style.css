@import "stet/look";

/* The rust and amber of a pumpjack, on the warm grays of a lease road. */
@palette { color: #b45309; gray: warm }

/* This is often read on a phone, in a truck. */
:root { --font-size: 0.9375rem }

.brand img { width: 2rem; height: 2rem }

.job-heading { display: flex; flex: 1 1 auto; align-items: center; gap: 1rem }
.job-heading > div:nth-child(2) { flex: 1; min-width: 0 }
.job-heading h3 { font-size: 1.2rem }
.job-heading h3 a { color: inherit }
.job-heading :is(h1, h3) { overflow-wrap: anywhere }
.notes { max-width: 70ch; white-space: pre-line; overflow-wrap: anywhere }
.remark { padding: 0.25rem 1rem; border-inline-start: 3px solid var(--border); color: inherit }
.remark p { margin: 0 }
.pair { display: grid; grid-template-columns: 1fr 1fr; gap: 1rem }

/* Each place has one color, wherever it's shown. */
.place-watch { --place: light-dark(#1d5fa8, #7db5f0) }
.place-help { --place: light-dark(#0f766e, #5eccbe) }
.place-lead { --place: light-dark(#a84a08, #f5b04c) }
.place-watch, .place-help, .place-lead {
  --place-tint: color-mix(in srgb, var(--place) 9%, transparent);
}
.place-label {
  display: inline-flex;
  align-items: center;
  gap: 0.375rem;
  color: var(--place);
  font-weight: 600;
}
.places { display: grid; gap: 0.5rem 1rem }
@media (width >= 48rem) { .places { grid-template-columns: repeat(3, minmax(0, 1fr)) } }

/* A numbered line of trainees. */
.line { padding: 0; list-style: none; counter-reset: line }
.line li {
  display: flex;
  align-items: baseline;
  gap: 0.625rem;
  margin: 0;
  padding-block: 0.375rem;
  counter-increment: line;
}
.line li + li { border-top: 1px solid var(--border) }
.line li::before { content: counter(line); min-width: 1.25ch; color: var(--muted-foreground) }
.line li > :first-child { flex: 1; min-width: 0; overflow-wrap: anywhere }
.line a { color: inherit; text-decoration: none }
.line a:hover { text-decoration: underline }
.line small { display: block; color: var(--muted-foreground) }
.line .number { white-space: nowrap }

/* A sentence on how things stand, with the buttons that change it. */
.action-bar {
  display: flex;
  flex-wrap: wrap;
  align-items: center;
  justify-content: space-between;
  gap: 0.5rem 1rem;
  min-height: 3.5rem;
  padding: 0.625rem 1rem;
  border-radius: var(--radius);
  background: var(--muted);
}
.action-bar p { flex: 1 1 16rem; margin: 0; font-weight: 500 }
.action-bar .held-back { display: block; margin-top: 0.25rem; font-weight: 600 }
.action-bar button:not(.primary) { border: 1px solid var(--border); background: var(--card) }
.action-bar.settled { background: light-dark(#e3f3e6, #14301f) }

.sign-in { width: 100%; max-width: 24rem; margin-inline: auto }
.signed-out { visibility: hidden }
.sign-in-again { width: 26rem; border: 0; background: none; box-shadow: none }
.sign-in-again[open] { display: grid; gap: 1rem }
.sign-in-again > .row { order: -1 }
.sign-in-again::backdrop { background: var(--background) }
fieldset[name=code] { display: contents }
