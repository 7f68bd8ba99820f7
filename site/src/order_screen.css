.tiles { display: grid; grid-template-columns: repeat(auto-fill, minmax(9.5rem, 1fr)); gap: 0.5rem }

/* The count has a column of its own, so that picking a drink moves nothing. */
.tile {
  display: grid;
  grid-template-columns: 1fr 1.5rem;
  align-content: center;
  align-items: center;
  gap: 0 0.25rem;
  padding: 0.5rem 0.5rem 0.5rem 0.75rem;
  border: 1px solid var(--border);
  border-radius: var(--radius);
  background: var(--card);
  line-height: 1.25;
  text-align: start;
  touch-action: manipulation;
}

.tile:enabled:hover, .picked { border-color: var(--primary) }
.tile strong { font: 600 1rem var(--font-heading); overflow-wrap: anywhere }
.tile small { grid-column: 1; color: var(--muted-foreground) }

.saucer {
  display: grid;
  grid-area: 1 / 2 / 3;
  place-items: center;
  height: 1.5rem;
  border-radius: 50%;
  background: var(--primary);
  color: var(--primary-foreground);
  font-size: 0.8rem;
  font-weight: 600;
}

#your-orders { margin-block-end: 2rem; outline: none }
#your-orders:empty { display: none }

/* On a phone the tray is below the menu, so this floats over the tiles and leads to it. */
.to-tray {
  position: sticky;
  bottom: 4.5rem;
  width: 100%;
  min-height: 2.75rem;
  margin-block-start: 0.75rem;
  border: 1px solid var(--primary);
  background: var(--crema);
}
