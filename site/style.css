@import "stet/look";

@palette { color: #14675a; gray: warm }

:root {
  --font-heading: "Iowan Old Style", "Palatino Linotype", Palatino, Georgia, "Liberation Serif", serif;
  --paper: light-dark(#f7f4ed, #151412);

  /* Each kind of money has one color, wherever it's drawn. */
  --salary: light-dark(#55606e, #9aa7b8);
  --pension: light-dark(#7c6bc4, #a99be8);
  --tax: light-dark(#d98a1f, #e8a74e);
  --contribution: light-dark(#3f86b8, #6cb0de);
  --credit: light-dark(#58a55c, #7cc780);
  --kept: light-dark(#14675a, #56c4b0);
  --trap: light-dark(#bd2b3d, #ff8591);
}

html, body { background: var(--paper) }
h1, h2 { font-family: var(--font-heading); letter-spacing: -0.01em }
h2 { font-size: 1.3rem }
p, h1, h2, h3 { margin: 0 }

/* The rules cover the lower half of a narrow window, so the focus is scrolled to above them. */
@media (width < 56rem) {
  html:has(#editor) { scroll-padding-bottom: 55dvh }
}

/* A toast with Undo stays, so a pile of them scrolls, and the last offers can be scrolled clear. */
.toasts:has(.toast ~ .toast ~ .toast) { max-height: 15rem !important; overflow: hidden auto }
.toast { overflow-wrap: anywhere }
.toast :is(button, kbd) { flex: none }

/* This room is always there, so that a reload can get back to where the page was scrolled. */
main { margin-bottom: 13rem }

.card { display: grid; gap: 0.9rem; align-content: start; grid-template-columns: minmax(0, 1fr) }
.card > header { margin: 0; display: flex; flex-wrap: wrap; gap: 0.5rem 1rem; align-items: center; justify-content: space-between }
.note { color: var(--muted-foreground); font-size: 0.82rem }
.loss { color: var(--trap) }

/* A ledger is a list of amounts that ends in their total. */
.ledger { display: grid; gap: 0.45rem; margin: 0 }
.ledger > div { display: flex; justify-content: space-between; gap: 1rem }
.ledger > div:last-child { padding-top: 0.45rem; border-top: 1px solid var(--foreground); font-weight: 650 }
.ledger dt { margin: 0; color: inherit; font: inherit; overflow-wrap: anywhere }
.ledger dd { margin: 0; font-variant-numeric: tabular-nums; white-space: nowrap }
