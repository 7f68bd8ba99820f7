.station {
  display: flex;
  flex-wrap: wrap;
  align-items: center;
  gap: 1.25rem;
  min-height: 11rem;
  padding: clamp(1.25rem, 3vw, 2rem);
  overflow-wrap: anywhere;
}

.station > div { display: grid; justify-items: start; gap: 0.4rem; flex: 100 1 18rem }
.station :is(h2, p) { margin: 0 }
.station h2 { font: 600 1.75rem / 1.1 var(--font-heading) }
.station button { flex: 1 0 16rem; min-height: 4.5rem; font-size: 1.25rem }
.busy { background: var(--crema); border-color: transparent }
.busy h2 { font-size: clamp(2rem, 5vw, 3rem) }
.busy button { background: var(--leaf); color: white }

.note {
  padding: 0.25rem 0.75rem;
  border-radius: calc(var(--radius) / 2);
  background: var(--primary);
  color: var(--primary-foreground);
  font-size: 1.25rem;
  font-weight: 600;
}
