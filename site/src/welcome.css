.welcome { display: grid; grid-template-columns: 1fr 1fr; min-height: 100dvh; padding: 0 }

.night {
  display: flex;
  flex-direction: column;
  gap: 1rem;
  padding: clamp(1.25rem, 5vw, 4.5rem) clamp(1.25rem, 5vw, 4.5rem) 0;
  background: linear-gradient(var(--night), #3b3486);
  color: #dcd9f7;
  font-size: clamp(1rem, 1.5vw, 1.15rem);
}

.school { display: flex; align-items: center; gap: 0.5rem; color: var(--lamp); font-weight: 600 }
h1 { color: white; font-size: clamp(1.9rem, 4.5vw, 3.4rem); line-height: 1.1 }

.facade {
  display: grid;
  grid-template-columns: repeat(8, 1fr);
  gap: 1.5vw;
  margin-top: auto;
  padding: 6vw 2.5vw 2.5vw;
  clip-path: polygon(0 4vw, 50% 0, 100% 4vw, 100% 100%, 0 100%);
  background: #12102e;
}

.facade span { aspect-ratio: 5 / 7; border-radius: 5rem 5rem 3px 3px; background: #2f2b66 }
.facade .lit { background: var(--lamp); box-shadow: 0 0 1.25rem #fbbf2477 }

.entrance { display: grid; align-content: center; justify-items: center; gap: 1rem; padding: 1.25rem }

@media (max-width: 46rem) {
  .welcome { grid-template-columns: 1fr; align-content: start }
  .night { gap: 0.5rem; padding-bottom: 1.5rem }
  .facade { display: none }
}
