.tray { position: sticky; top: 5rem }
ul { display: grid; gap: 0.9rem; margin: 0; padding: 0 }
li { display: grid; grid-template-columns: 1fr auto 2rem auto; align-items: center; row-gap: 0.35rem }
strong { overflow-wrap: anywhere }
input, .excess { grid-column: 1 / -1 }
output { text-align: center; font-variant-numeric: tabular-nums }
.badge { margin-inline-start: 0.5rem }
.primary, .later { width: 100%; min-height: 2.75rem }

/* It keeps its height while a new quote loads, so that the button doesn't jump. */
.quote { display: grid; grid-template-columns: auto 1fr; align-content: center; align-items: center; column-gap: 0.4rem; min-height: 2lh }
.rush { grid-column: 2 }
