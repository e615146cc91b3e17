@import "stet/look";

/* The colors are a night sky, and the lamp in a classroom's window. */
@palette { color: #4338a8; gray: warm }

:root {
  --font-size: 16px;
  --font-heading: "Iowan Old Style", Charter, Georgia, "Noto Serif", serif;
  --radius: 0.75rem;
  --night: #1e1b4b;
  --lamp: #fbbf24;
}

.field { display: grid; gap: 0.25rem }

.pasted { min-height: 9rem; max-height: 50vh }
.back { --gap: 0.35rem; width: fit-content; text-decoration: none }

.bar { display: inline-flex; align-items: center; gap: 0.5rem }
.bar b { min-width: 2.25rem; text-align: end }
.bar-track { width: clamp(4rem, 14vw, 11rem); height: 0.6rem; border-radius: 1rem; background: var(--muted) }
.bar-fill { display: block; height: 100%; border-radius: inherit; background: var(--primary); print-color-adjust: exact }

.call-bar { justify-content: space-between; padding-top: 1rem; border-top: 1px solid var(--border) }

.script {
  padding: 0.25rem 1rem;
  border-inline-start: 4px solid var(--lamp);
  font: italic 1.1rem / 1.5 var(--font-heading);
}

.sign-in { width: 100%; max-width: 24rem; margin-inline: auto }
.signed-out { visibility: hidden }
.sign-in-again { width: 26rem; border: 0; background: none; box-shadow: none }
.sign-in-again[open] { display: grid; gap: 1rem }
.sign-in-again > .row { order: -1 }
.sign-in-again::backdrop { background: var(--background) }
fieldset[name=code] { display: contents }
