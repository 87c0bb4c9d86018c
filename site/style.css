@import "stet/look";

@palette { color: #9a3457; gray: warm }

:root {
  --font-heading: "Iowan Old Style", "Palatino Linotype", Charter, Georgia, serif;
  --font-size: 0.9375rem;
  --radius: 0.75rem;
}

/* The frame */
main > section { padding-top: 0; border-top: 0 }
main h1 { font-size: 2rem }
main h2 { font: 700 1.3rem var(--font-heading) }
.wordmark { font: 700 1.25rem var(--font-heading); color: var(--primary-text) }
.account, .person { display: inline-flex; align-items: center; gap: 0.5rem }
.row.role { flex-wrap: wrap; row-gap: 0.25rem }
.person .avatar { width: 1.75rem; height: 1.75rem; font-size: 0.7rem }
.card.stack > header { margin-bottom: 0 }
.account { color: inherit; text-decoration: none }
.columns { align-items: start }

/* Signing in */
.porch { max-width: 28rem; padding-top: 10vh }
.porch > hgroup { text-align: center }
.porch .wordmark { display: flex; justify-content: center; align-items: center; gap: 0.5rem; font-size: 2.25rem }
.sign-in { width: 100%; margin-inline: auto }
.porch h1 { font-size: 1.5rem }
.sign-in h1 { margin: 0 }
.signed-out { visibility: hidden }
.sign-in-again { width: 26rem; border: 0; background: none; box-shadow: none }
.sign-in-again[open] { display: grid; gap: 1rem }
.sign-in-again > .row { order: -1 }
.sign-in-again::backdrop { background: var(--background) }

/* Forms */
dialog.roomy { width: 34rem; text-align: start; white-space: normal }
.fields { display: grid; grid-template-columns: repeat(auto-fit, minmax(9rem, 1fr)); gap: 1rem }
.hinted { display: grid; gap: 0.375rem }
.hinted > small { margin: 0 }

/* Periods */
.periods { display: grid; gap: 0.625rem }
.period { position: relative; display: grid; grid-template-columns: 1.2fr 1.1fr 1fr 7rem; align-items: center; gap: 1rem; padding-block: 1rem }
.period > *, .standing > *, .dates { margin: 0 }
.period:hover { border-color: var(--primary) }
.period h3 { font: 700 1.2rem/1.4 var(--font-heading) }
.period h3 a { color: inherit; text-decoration: none }
.period h3 a::after { content: ""; position: absolute; inset: 0 }
.period :is(button, .button) { position: relative; justify-self: end }
.answers { --gap: 0.375rem; justify-content: end }
.period .answers { max-width: 7rem }
.standing { display: grid; justify-items: start; gap: 0.375rem }
@media (width < 56rem) {
  .period { grid-template-columns: 1fr auto }
  .period > :is(.titled, .queue) { grid-column: 1 / -1 }
}
.titled { display: flex; flex-grow: 1; align-items: center; gap: 1rem; overflow-wrap: anywhere }
.note { max-width: none; white-space: pre-line; overflow-wrap: anywhere }
.facts h3 { margin-bottom: 0.375rem; font: 600 0.75rem var(--font-sans); letter-spacing: 0.05em; text-transform: uppercase; color: var(--muted-foreground) }
.facts ol { padding-inline-start: 1.25rem }

.leaf { display: grid; flex: none; width: 3.5rem; overflow: hidden; border: 1px solid var(--border); border-radius: 0.6rem; background: var(--card); text-align: center }
.leaf span { padding: 0.1rem; background: var(--leaf); color: white; font-size: 0.7rem; font-weight: 700; letter-spacing: 0.08em; text-transform: uppercase }
.leaf b { font: 700 1.5rem/2.25rem var(--font-heading) }
.quarter-1 { --leaf: #35659c }
.quarter-2 { --leaf: #39744a }
.quarter-3 { --leaf: #a85a12 }
.quarter-4 { --leaf: #9a3457 }

/* The year at a glance */
.year { display: grid; gap: 0.5rem }
.year > small { --gap: 1rem; margin: 0 }
.year ol { display: flex; padding: 0; overflow-x: auto; border: 1px solid var(--border); border-radius: var(--radius); background: var(--card); list-style: none }
.year li { display: flex; flex: 1 0 3rem; flex-direction: column; gap: 0.25rem; margin: 0; padding: 0.5rem; text-align: center }
.year li + li { border-inline-start: 1px solid var(--border) }
.year li:has(.pin) { flex-basis: 7rem }
.pin { padding: 0.2rem 0.4rem; border: 1.5px solid transparent; border-radius: 0.4rem; background: var(--muted); color: inherit; font-size: 0.8rem; line-height: 1.2; text-decoration: none; overflow-wrap: anywhere }
.pin-mine { background: var(--primary); color: var(--primary-foreground) }
.pin-asked { border: 1.5px dashed var(--primary-text); background: none; color: var(--primary-text) }
i.pin { display: inline-block; margin-inline-end: 0.375rem; padding: 0.3rem; border-radius: 0.2rem; vertical-align: -1px }

/* The whole list */
.whole-list { margin-bottom: 2rem }
.rank { display: grid; place-items: center; min-width: 1.75rem; height: 1.75rem; border-radius: 0.5rem }
.whole-list tr:has(.status.success) .rank { background: color-mix(in oklab, var(--success) 22%, transparent) }

/* Someone's own position */
.position { --gap: 1.25rem }
.position h2 { margin-bottom: 0.25rem; font-size: 1.9rem; line-height: 1.2 }
.verdict { white-space: normal; font-weight: 600 }
.reasons { display: grid; gap: 1rem; padding: 0; list-style: none }
.reasons li { display: grid; grid-template-columns: auto 1fr; column-gap: 0.75rem }
.reasons svg { grid-row: span 2; box-sizing: content-box; padding: 0.55rem; border-radius: 50%; background: var(--muted); color: var(--primary-text) }
.reasons small { margin: 0; font-size: inherit; color: var(--muted-foreground) }
.outlook { max-width: none; padding-top: 1rem; border-top: 1px solid var(--border) }

.queue { --seat: 1.75rem; display: grid; gap: 0.375rem }
.position .queue { --seat: 2.5rem }
.seats, .within, .beyond { display: flex; flex-wrap: wrap; align-items: center; gap: 0.2rem }
.within, .beyond { padding: 0.2rem }
.within { border-radius: var(--seat); background: color-mix(in oklab, var(--success) 18%, transparent) }
.seat { display: grid; place-items: center; min-width: var(--seat); height: var(--seat); border-radius: var(--seat); background: var(--muted); color: var(--muted-foreground); font-size: calc(var(--seat) * 0.42); font-weight: 600 }
.within .seat { background: var(--card) }
.seats .seat.mine { padding-inline: 0.7em; background: var(--primary); color: var(--primary-foreground) }
.seats .seat.free { border: 1.5px dashed var(--success); background: none }
.queue .spare { margin: 0 }
.spare.success { font-weight: 600 }
.more { padding-inline: 0.4rem; font-size: 0.8rem }

/* Seasons */
.period.season { grid-template-columns: 1fr auto; overflow-wrap: anywhere }
@media (width < 36rem) { .period.season { grid-template-columns: 1fr } }
.season-link { position: relative; font-size: 0.85rem }
.choices { display: grid; gap: 0.625rem; padding: 0; list-style: none }
.choices > li { margin: 0; padding: 0.75rem 1rem; border: 1px solid var(--border); border-radius: var(--radius); background: var(--card) }
.choice { display: grid; flex: 1; grid-template-columns: 1.2fr 1fr 7rem; align-items: center; gap: 0.5rem 1rem; min-width: 0 }
.choice > *, .choice h3 { margin: 0 }
.choice h3 { font: 700 1.2rem/1.4 var(--font-heading) }
.choice h3 a { color: inherit }
.choice > :is(button, .answers) { justify-self: end }
.choice .rank { background: var(--muted) }
.gaps { display: grid; grid-template-columns: auto 1fr; align-items: baseline; gap: 0.25rem 1rem }
.gaps > * { margin: 0; overflow-wrap: anywhere }
.chosen { display: flex; flex-wrap: wrap; gap: 0.25rem 1.5rem; margin: 0; padding: 0; list-style: decimal inside }
.chosen li { margin: 0 }
.chosen .status { margin-inline-start: 0.375rem; vertical-align: top }
/* A large season has hundreds of rows, so each list is only laid out once it's nearly in view. */
.season-list { content-visibility: auto; contain-intrinsic-block-size: auto 40rem; overflow-clip-margin: 1rem }
.season-list h2 a { color: inherit }
@media (width < 56rem) {
  .choice { grid-template-columns: 1fr auto }
  .choice > .titled { grid-column: 1 / -1 }
}

/* Records */
.cards { display: grid; grid-template-columns: repeat(auto-fill, minmax(min(20rem, 100%), 1fr)); gap: 1rem }
.marks { display: grid; gap: 0.5rem; padding: 0; list-style: none }
.marks li { display: grid; grid-template-columns: 3.5rem 1fr auto; align-items: center }
.marks .status { white-space: normal }
.owed { display: inline-grid; place-items: center; min-width: 1.9rem; height: 1.9rem; border-radius: 0.5rem; font-weight: 600 }
.owed-0 { color: var(--muted-foreground); font-weight: 400 }
.owed-1 { background: color-mix(in oklab, var(--primary) 16%, transparent) }
.owed-2 { background: color-mix(in oklab, var(--primary) 38%, transparent) }
.owed-3 { background: var(--primary); color: var(--primary-foreground) }
