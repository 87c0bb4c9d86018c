@import "stet/look";

@palette { color: #9a3457; gray: warm }

:root {
  --font-heading: "Iowan Old Style", "Palatino Linotype", Charter, Georgia, serif;
  --radius: 0.75rem;
}

/* The frame */
.shell > main { max-width: 70rem }
.wordmark { font: 700 1.25rem var(--font-heading); color: var(--primary-text) }
.account, .person { display: inline-flex; align-items: center; gap: 0.5rem }
.account { color: inherit; text-decoration: none }
.columns { align-items: start }

/* Signing in */
.porch { max-width: 28rem; padding-top: 10vh }
.porch > hgroup { text-align: center }
.porch .wordmark { display: flex; justify-content: center; align-items: center; gap: 0.5rem; font-size: 2.25rem }
.sign-in { width: 100%; margin-inline: auto }
.signed-out { visibility: hidden }
.sign-in-again { width: 26rem; border: 0; background: none; box-shadow: none }
.sign-in-again[open] { display: grid; gap: 1rem }
.sign-in-again > .row { order: -1 }
.sign-in-again::backdrop { background: var(--background) }

/* Forms */
dialog.roomy { width: 34rem; text-align: start; white-space: normal }
.fields { display: grid; grid-template-columns: repeat(auto-fit, minmax(9rem, 1fr)); gap: 1rem }
.hinted { display: grid; gap: 0.375rem }

/* Periods */
.cards { display: grid; grid-template-columns: repeat(auto-fill, minmax(min(19rem, 100%), 1fr)); gap: 1rem }
.period { position: relative; display: flex; flex-direction: column; gap: 1rem }
.period:hover { border-color: var(--primary) }
.period h3 { font: 700 1.2rem/1.25 var(--font-heading) }
.period h3 a { color: inherit; text-decoration: none }
.period h3 a::after { content: ""; position: absolute; inset: 0 }
.period footer { display: flex; flex-wrap: wrap; align-items: center; justify-content: space-between; gap: 0.5rem; min-height: 2rem; margin-top: auto }
.period button { position: relative }
.titled { display: flex; align-items: center; gap: 1rem; overflow-wrap: anywhere }
.note { white-space: pre-line; overflow-wrap: anywhere }
.facts h3 { margin-bottom: 0.375rem; font: 600 0.75rem var(--font-sans); letter-spacing: 0.05em; text-transform: uppercase; color: var(--muted-foreground) }
.facts ol { padding-inline-start: 1.25rem }

.leaf { display: grid; flex: none; width: 3.5rem; overflow: hidden; border: 1px solid var(--border); border-radius: 0.6rem; background: var(--card); text-align: center }
.leaf span { padding: 0.1rem; background: var(--leaf); color: white; font-size: 0.7rem; font-weight: 700; letter-spacing: 0.08em; text-transform: uppercase }
.leaf b { font: 700 1.5rem/2.25rem var(--font-heading) }
.quarter-1 { --leaf: #35659c }
.quarter-2 { --leaf: #39744a }
.quarter-3 { --leaf: #a85a12 }
.quarter-4 { --leaf: #9a3457 }

/* The whole list */
.rank { min-width: 1.5rem; font-variant-numeric: tabular-nums }
.whole-list tr:has(.status.success) { --row-background: color-mix(in oklab, var(--success) 7%, var(--background)) }

/* Someone's own position */
.position { --gap: 1.25rem }
.position h2 { margin-bottom: 0.25rem; font-size: 1.9rem; line-height: 1.2 }
.verdict { font-weight: 600 }
.reasons { display: grid; gap: 1rem; padding: 0; list-style: none }
.reasons li { display: grid; grid-template-columns: auto 1fr; column-gap: 0.75rem }
.reasons svg { grid-row: span 2; box-sizing: content-box; padding: 0.55rem; border-radius: 50%; background: var(--muted); color: var(--primary-text) }
.reasons small { font-size: inherit; color: var(--muted-foreground) }
.outlook { padding-top: 1rem; border-top: 1px solid var(--border) }

.queue { --seat: 1.75rem; display: grid; gap: 0.375rem }
.position .queue { --seat: 2.5rem }
.seats, .within, .beyond { display: flex; flex-wrap: wrap; align-items: center; gap: 0.2rem }
.within, .beyond { padding: 0.2rem }
.within { border-radius: var(--seat); background: color-mix(in oklab, var(--success) 18%, transparent) }
.seat { display: grid; place-items: center; min-width: var(--seat); height: var(--seat); border-radius: var(--seat); background: var(--muted); color: var(--muted-foreground); font-size: calc(var(--seat) * 0.42); font-weight: 600 }
.within .seat { background: var(--card) }
.seats .seat.mine { padding-inline: 0.7em; background: var(--primary); color: var(--primary-foreground) }
.seats .seat.free { border: 1.5px dashed var(--success); background: none }
.more { padding-inline: 0.4rem; font-size: 0.8rem }

/* Records */
.marks { display: grid; gap: 0.5rem; padding: 0; list-style: none }
.marks li { display: grid; grid-template-columns: 3.5rem 1fr auto; align-items: center }
.owed { display: inline-grid; place-items: center; min-width: 1.9rem; height: 1.9rem; border-radius: 0.5rem; font-weight: 600 }
.owed-0 { color: var(--muted-foreground); font-weight: 400 }
.owed-1 { background: color-mix(in oklab, var(--primary) 16%, transparent) }
.owed-2 { background: color-mix(in oklab, var(--primary) 38%, transparent) }
.owed-3 { background: var(--primary); color: var(--primary-foreground) }
