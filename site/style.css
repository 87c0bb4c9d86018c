@import "stet/look";

@palette { color: #9a3457; gray: warm }

:root {
  --font-heading: "Iowan Old Style", "Palatino Linotype", Charter, Georgia, serif;
  --radius: 0.75rem;
}

/* The frame */
.shell > main { max-width: 70rem }
.wordmark { font: 700 1.25rem var(--font-heading); color: var(--primary-text) }
.account, .person { display: inline-flex; align-items: center; gap: 0.5rem }
.account { color: inherit; text-decoration: none }
.columns { align-items: start }

/* Signing in */
.porch { max-width: 28rem; padding-top: 10vh }
.porch > hgroup { text-align: center }
.porch .wordmark { display: flex; justify-content: center; align-items: center; gap: 0.5rem; font-size: 2.25rem }
.sign-in { width: 100%; margin-inline: auto }
.signed-out { visibility: hidden }
.sign-in-again { width: 26rem; border: 0; background: none; box-shadow: none }
.sign-in-again[open] { display: grid; gap: 1rem }
.sign-in-again > .row { order: -1 }
.sign-in-again::backdrop { background: var(--background) }

/* Forms */
dialog.roomy { width: 34rem }
.fields { display: grid; grid-template-columns: repeat(auto-fit, minmax(9rem, 1fr)); gap: 1rem }
.hinted { display: grid; gap: 0.375rem }

/* Periods */
.cards { display: grid; grid-template-columns: repeat(auto-fill, minmax(min(19rem, 100%), 1fr)); gap: 1rem }
.period { position: relative; display: flex; flex-direction: column; gap: 1rem }
.period:hover { border-color: var(--primary) }
.period h3 { font: 700 1.2rem/1.25 var(--font-heading) }
.period h3 a { color: inherit; text-decoration: none }
.period h3 a::after { content: ""; position: absolute; inset: 0 }
.period footer { display: flex; flex-wrap: wrap; align-items: center; justify-content: space-between; gap: 0.5rem; min-height: 2rem; margin-top: auto }
.period button { position: relative }
.titled { display: flex; align-items: center; gap: 1rem; overflow-wrap: anywhere }
.note { white-space: pre-line; overflow-wrap: anywhere }
.facts h3 { margin-bottom: 0.375rem; font: 600 0.75rem var(--font-sans); letter-spacing: 0.05em; text-transform: uppercase; color: var(--muted-foreground) }
.facts ol { padding-inline-start: 1.25rem }

.leaf { display: grid; flex: none; width: 3.5rem; overflow: hidden; border: 1px solid var(--border); border-radius: 0.6rem; background: var(--card); text-align: center }
.leaf span { padding: 0.1rem; background: var(--leaf); color: white; font-size: 0.7rem; font-weight: 700; letter-spacing: 0.08em; text-transform: uppercase }
.leaf b { font: 700 1.5rem/2.25rem var(--font-heading) }
.quarter-1 { --leaf: #35659c }
.quarter-2 { --leaf: #39744a }
.quarter-3 { --leaf: #a85a12 }
.quarter-4 { --leaf: #9a3457 }

/* The whole list */
.rank { min-width: 1.5rem; font-variant-numeric: tabular-nums }
.whole-list tr:has(.status.success) { --row-background: color-mix(in oklab, var(--success) 7%, var(--background)) }
