.round { display: grid; gap: 0.4rem }
h3, p, ol { margin: 0; padding: 0 }
h3 { color: var(--muted-foreground); font-size: 0.75rem; letter-spacing: 0.06em; text-transform: uppercase }
ol { display: grid; grid-template-columns: repeat(auto-fill, minmax(10.5rem, 1fr)); gap: 0.4rem }
ol:has(button) { grid-template-columns: repeat(auto-fill, minmax(12.5rem, 1fr)) }

.ticket {
  display: flex;
  align-items: center;
  gap: 0.6rem;
  padding: 0.5rem 0.65rem;
  border: 1px solid var(--border);
  border-radius: calc(var(--radius) * 0.75);
  background: var(--card);
  line-height: 1.25;
  overflow-wrap: anywhere;
}

.ticket p { font-weight: 600 }
.ticket button { flex: none; margin-inline: auto -0.3rem }
.mine { border-color: var(--primary); background: var(--crema) }
