.order { background: var(--crema); border-color: transparent }
.order.complete { background: var(--mint) }
header { display: flex; flex-wrap: nowrap; margin: 0; align-items: center; justify-content: space-between; gap: 1rem }
header button { flex: none }
.complete button { background: var(--leaf); color: white }
h2, p { margin: 0 }
h2 { margin-block: 0.15rem; font: 600 clamp(1.25rem, 4vw, 1.9rem) / 1.15 var(--font-heading) }
small { display: block }
.booked { display: flex; flex-wrap: wrap; gap: 0.4rem; margin-block-start: 0.4rem }
.estimate { text-align: end; white-space: nowrap }
.estimate strong { font: 600 clamp(1.6rem, 5vw, 2.4rem) / 1.1 var(--font-heading) }
.row { align-items: end }
ul { display: grid; grid-template-columns: repeat(auto-fill, minmax(9.5rem, 1fr)); flex: 1 1 18rem; gap: 0.4rem; margin: 0; padding: 0 }

.cup {
  display: flex;
  align-items: center;
  gap: 0.5rem;
  padding: 0.35rem 0.7rem;
  border-radius: calc(var(--radius) * 0.75);
  background: var(--card);
  line-height: 1.25;
  overflow-wrap: anywhere;
}

.cup p { font-weight: 600 }
.cup button { flex: none; margin-inline: auto -0.4rem }
.cup.making { background: var(--primary); color: var(--primary-foreground) }
.cup.ready { background: var(--leaf); color: white }
.cup:is(.making, .ready) small { color: inherit }
.cup.canceled_by_staff p { text-decoration: line-through }
