@import "stet/look";

@palette { color: #0d6b4b; gray: warm }

:root {
  --font-heading: "Iowan Old Style", "Palatino Linotype", Georgia, serif;
  --font-till: ui-monospace, "SF Mono", Menlo, Consolas, "Liberation Mono", monospace;
  --paper: light-dark(#f4efe3, #141715);
  --sheet: light-dark(#fffdf8, #1e2220);
  --rule: light-dark(#e3dccb, #353b38);
  --alarm: light-dark(#c2281c, #ff8b7d);
  --calm: light-dark(#0d6b4b, #6fd6a8);
  --yellow: #ffd447;
}

html, body { background: var(--paper) }

.panel {
  min-width: 0;
  padding: 1.1rem 1.25rem;
  border: 1px solid var(--rule);
  border-radius: 1rem;
  background: var(--sheet);
}

/* On the right, a toast would cover the table's buttons. views/messages.stet sets --rise. */
.toasts { --toasts-inset: auto auto var(--rise) 1rem }

/* Each denomination has the color of the real coin or note. */
.money-coin_5 { --ink: #d98a5f }
.money-coin_10 { --ink: #cfa15a }
.money-coin_25 { --ink: #c4ad4c }
.money-coin_50 { --ink: #aeb7be }
.money-coin_100 { --ink: #e0b53e }
.money-note_2 { --ink: #7ba3d6 }
.money-note_5 { --ink: #b893d3 }
.money-note_10 { --ink: #ea8f95 }
.money-note_20 { --ink: #f3c153 }
.money-note_50 { --ink: #d3a57c }
.money-note_100 { --ink: #6cc3cf }
.money-note_200 { --ink: #b3aea3 }

@media (max-width: 40rem) {
  .panel { padding: 0.9rem 0.75rem }
}
