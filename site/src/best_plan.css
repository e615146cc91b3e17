.best-plan {
  display: grid;
  grid-template-columns: repeat(auto-fit, minmax(min(22rem, 100%), 1fr));
  overflow: hidden;
  border: 1px solid var(--border);
  border-radius: calc(var(--radius) * 1.5);
  background: var(--card);
}

.night, .changes { display: flex; flex-direction: column; gap: 0.5rem; padding: clamp(1.1rem, 3vw, 2rem) }
.night { background: var(--night); color: #dcd9f7; print-color-adjust: exact }
.night h2 { color: white; font-size: clamp(1.6rem, 3vw, 2.1rem); line-height: 1.15 }

.windows { --width: 1.25rem; display: flex; flex-wrap: wrap; gap: calc(var(--width) * 0.4); margin-block: 1rem }
.windows.many { --width: 0.6rem }

/* The kinds differ in how much is lit, so they don't depend on telling colors apart. */
.window {
  flex: none;
  width: var(--width);
  height: calc(var(--width) * 1.4);
  border-radius: var(--width) var(--width) 2px 2px;
}

.freed { background: var(--lamp); box-shadow: 0 0 0.6rem #fbbf2466 }
.close { border: 1px solid var(--lamp); background: linear-gradient(transparent 60%, var(--lamp) 60%) }
.further { background: #6d68b5 }
.out-of-reach { border: 1px dashed #9d99d6 }

.legend { --width: 0.75rem; display: grid; gap: 0.35rem; margin-top: auto; padding: 0 }
.legend li { display: flex; align-items: center; gap: 0.6rem }
.legend b { margin-inline-start: auto; color: white; font-variant-numeric: tabular-nums }

.total {
  display: flex;
  justify-content: space-between;
  margin-top: auto;
  padding-top: 0.75rem;
  border-top: 2px solid var(--foreground);
  font-size: 1.2rem;
}
