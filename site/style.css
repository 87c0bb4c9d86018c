@import "stet/look";

@palette { color: #9a3457; gray: warm }

:root {
  --font-heading: "Iowan Old Style", "Palatino Linotype", Charter, Georgia, serif;
  --radius: 0.75rem;
}

/* The frame */
.shell > main { max-width: 70rem }
.wordmark { font: 700 1.25rem var(--font-heading); color: var(--primary-text) }
.account, .person { display: inline-flex; align-items: center; gap: 0.5rem }
.account { color: inherit; text-decoration: none }
.columns { align-items: start }

/* Signing in */
.porch { max-width: 28rem; padding-top: 10vh }
.porch > hgroup { text-align: center }
.porch .wordmark { display: flex; justify-content: center; align-items: center; gap: 0.5rem; font-size: 2.25rem }
.sign-in { width: 100%; margin-inline: auto }
.signed-out { visibility: hidden }
.sign-in-again { width: 26rem; border: 0; background: none; box-shadow: none }
.sign-in-again[open] { display: grid; gap: 1rem }
.sign-in-again > .row { order: -1 }
.sign-in-again::backdrop { background: var(--background) }
