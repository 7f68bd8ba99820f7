@import "stet/look";

@palette { color: #9a4a1f; gray: warm }

:root {
  --crema: color-mix(in oklab, #d9964a 20%, var(--card));
  --leaf: #2f6f4b;
  --mint: color-mix(in oklab, #45a56e 18%, var(--card));
  --radius: 0.75rem;
  --font-heading: "Iowan Old Style", Charter, Georgia, serif;
}

.doorway { display: grid; align-content: center; min-height: 100dvh; background: var(--crema) }
.short-form { max-width: 30rem }
.logo { width: 2.5rem; height: 2.5rem; color: var(--primary-text) }

.sign-in .primary { width: 100% }
.sign-in { width: 100%; max-width: 24rem; margin-inline: auto }
.signed-out { visibility: hidden }
.sign-in-again { width: 26rem; border: 0; background: none; box-shadow: none }
.sign-in-again[open] { display: grid; gap: 1rem }
.sign-in-again > .row { order: -1 }
.sign-in-again::backdrop { background: var(--background) }
