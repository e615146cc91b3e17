.ticks { display: grid; gap: 0.5rem; padding: 0; border: 0 }
.ticks legend { margin-bottom: 0.75rem; padding: 0; font-weight: 600 }

/* The whole row takes a tap, since most students reply on a phone. */
.tick {
  display: flex;
  align-items: center;
  gap: 0.85rem;
  width: 100%;
  min-height: 3.25rem;
  padding: 0.6rem 1rem;
  border: 1px solid var(--border);
  border-radius: var(--radius);
  background: var(--card);
  font-size: 1.05rem;
  cursor: pointer;
}

.tick input { flex: none; width: 1.35rem; height: 1.35rem; margin: 0 }
.tick .name { flex: 1; overflow-wrap: anywhere }
.tick:hover { border-color: var(--primary) }

.tick:has(:checked) {
  border-color: var(--primary);
  background: color-mix(in srgb, var(--primary) 10%, var(--card));
}
