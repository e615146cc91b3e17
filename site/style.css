@import "stet/look";

/* The colors are a night sky, and the lamp in a classroom's window. */
@palette { color: #4338a8; gray: warm }

:root {
  --font-size: 16px;
  --font-heading: "Iowan Old Style", Charter, Georgia, "Noto Serif", serif;
  --radius: 0.75rem;
  --night: #1e1b4b;
  --lamp: #fbbf24;
}

/* On a tablet, the links need the room that the app's name would take. */
@media (40rem <= width <= 66rem) {
  .shell > header:has(nav) .app-name { display: none }
}

.list small { white-space: normal }
.field { display: grid; gap: 0.25rem }

.pasted { min-height: 9rem; max-height: 50vh }
.back { --gap: 0.35rem; width: fit-content; text-decoration: none }

.obstacles li { align-items: center }
.obstacles .buttons { display: flex; flex: none; gap: 0.5rem }
.suggestions button { max-width: 100%; height: auto; padding-block: 0.25rem; white-space: normal; text-align: start }

/* On a phone, the price goes under the name, so that the buttons always have room beside them. */
@media (max-width: 46rem) {
  .obstacles li { display: grid; grid-template-columns: minmax(0, 1fr) auto; gap: 0.25rem 0.5rem }
  .obstacles .cost { justify-self: start; white-space: normal }
  .obstacles .buttons { grid-area: 1 / 2 / span 2 }
}

.clearing { overflow-wrap: anywhere }
.written-in { display: flex; flex-wrap: wrap; align-items: center; gap: 0.25rem 0.75rem }

.bar { display: inline-flex; align-items: center; gap: 0.5rem }
.bar b { min-width: 2.25rem; text-align: end }
.bar-track { width: clamp(4rem, 14vw, 11rem); height: 0.6rem; border-radius: 1rem; background: var(--muted) }
.bar-fill { display: block; height: 100%; border-radius: inherit; background: var(--primary); print-color-adjust: exact }

main.survey { max-width: 36rem; margin-inline: auto; padding-inline: 1rem }
.survey form, .call form { max-width: none }
.survey button, .call button { min-height: 2.75rem }

.call { display: grid; grid-template-columns: minmax(0, 1fr) 15rem; align-items: start; gap: 2rem }
.call-actions { position: sticky; top: 4.5rem; display: grid; gap: 0.5rem }
.call-actions > button { width: 100% }

@media (max-width: 46rem) {
  .call { grid-template-columns: minmax(0, 1fr) }
}

.newcomer input { width: 100% }
.newcomer .more { max-width: 16rem; margin: 0; padding: 0.25rem 0.5rem; font-size: 0.875rem }
.newcomer .likely { padding-inline: 1rem; border-radius: var(--radius); background: var(--muted) }

.script {
  padding: 0.25rem 1rem;
  border-inline-start: 4px solid var(--lamp);
  font: italic 1.1rem / 1.5 var(--font-heading);
}

.sign-in { width: 100%; max-width: 24rem; margin-inline: auto }
.sign-in button { width: 100%; min-height: 2.75rem }
.sign-in .lamp { background: var(--lamp); color: var(--night); font-weight: 600 }
.signed-out { visibility: hidden }
.sign-in-again { width: 26rem; border: 0; background: none; box-shadow: none }
.sign-in-again[open] { display: grid; gap: 1rem }
.sign-in-again > .row { order: -1 }
.sign-in-again::backdrop { background: var(--background) }
fieldset[name=code] { display: contents }
