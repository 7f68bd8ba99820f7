.card h2 { margin: 0; font: 600 1.25rem var(--font-heading) }
.booked-line { margin: 0; overflow-wrap: anywhere }
