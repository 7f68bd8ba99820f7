.tiles { display: grid; grid-template-columns: repeat(auto-fill, minmax(max(6.5rem, 28%), 1fr)); gap: 0.75rem }

.tile {
  display: grid;
  place-content: start center;
  justify-items: center;
  gap: 0.15rem;
  padding: 1rem 0.5rem;
  border: 1px solid var(--border);
  border-radius: var(--radius);
  background: var(--card);
  text-align: center;
  touch-action: manipulation;
}

.tile:enabled:hover, .picked { border-color: var(--primary) }
.tile strong { font: 600 1.1rem var(--font-heading); overflow-wrap: anywhere }
.tile small { color: var(--muted-foreground) }

.saucer {
  display: grid;
  place-items: center;
  width: 3rem;
  height: 3rem;
  margin-block-end: 0.4rem;
  border-radius: 50%;
  background: var(--crema);
  color: var(--primary-text);
  font-size: 1.25rem;
  font-weight: 600;
}

.picked .saucer { background: var(--primary); color: var(--primary-foreground) }

#your-orders { margin-block-end: 2rem; outline: none }

/* On a phone the tray is below the menu, so this floats over the tiles and leads to it. */
.to-tray {
  position: sticky;
  bottom: 4.5rem;
  width: 100%;
  min-height: 2.75rem;
  margin-block-start: 0.75rem;
  border: 1px solid var(--primary);
  background: var(--crema);
}
