@import "stet/look";

@palette { color: #1f4b8f; gray: warm }

:root {
  --font-size: 15px;
  --ticket: #ffd45c;
  --ticket-ink: #2b2103;
}

button.big { width: 100%; min-height: 3.25rem; font-size: 1.1rem; font-weight: 600 }
.hint { display: flex; align-items: center; gap: .4rem; color: var(--muted-foreground); font-size: .85rem }
.toast button:empty { display: none }  /* for walk_in.show_success */
.stats dd { font-size: clamp(1.3rem, 3vw, 1.75rem) }
.line-now { grid-template-columns: auto 1fr }
.desk .stats > :last-child { grid-column: span 2 }

.customer { max-width: 58rem }
.customer .columns { column-gap: 2.5rem; row-gap: 1.75rem }
.joining { width: 100%; max-width: 30rem; margin-inline: auto; gap: 1.5rem }
.details { gap: 1.75rem }
.details h3 { color: var(--muted-foreground); font-size: .9rem }
.details .stack { gap: .6rem }

.desk { display: grid; grid-template-columns: minmax(0, 1fr); align-items: start; align-content: start; gap: 2rem; width: 100%; max-width: 75rem; margin-inline: auto; padding: 1.5rem 1rem }
@media (min-width: 62rem) {
  .desk { grid-template: auto 1fr / 21rem minmax(0, 1fr); row-gap: 1.75rem; padding: 2rem }
  .desk > .line { grid-area: 1 / 2 / span 2 }
}
.described { padding-block: .25rem; overflow-wrap: anywhere }
td:has(> .described) { grid-column: 1 / -1; flex-basis: 100% }
td:has(> .described)::before { display: none }
.described strong { font-weight: 600 }

.sign-in { width: 100%; max-width: 24rem; margin-inline: auto }
.welcome .sign-in { margin: 0 }
.sign-in button { width: 100%; min-height: 2.5rem }
.signed-out { visibility: hidden }
.sign-in-again { width: 26rem; border: 0; background: none; box-shadow: none }
.sign-in-again[open] { display: grid; gap: 1rem }
.sign-in-again > .row { order: -1 }
.sign-in-again::backdrop { background: var(--background) }
fieldset[name=code] { display: contents }

/* A slip is printed by itself. The desk behind it has other people's reasons. The build warns
   that this selector is slow, but it only applies on paper. */
@media print { body:has(.slip) :not(:has(.slip), .slip, .slip *) { display: none !important } }
