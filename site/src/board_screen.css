/* Everything is sized in ems of the screen's width, so that it fills a display of any size. */
.board {
  --stub-size: 1.65em;
  --stub-padding: .3em; /* so that a row still has four once numbers reach 1000 */
  display: grid;
  grid-template: 1fr auto / 7fr 5fr;
  gap: .9em 2.2em;
  min-height: 100dvh;
  padding: 1.6em 2em 1.2em;
  background: #0f1b30;
  color: #f4f1e8;
  font-size: max(1rem, min(1.65vw, 2.9vh));
}

section { display: flex; flex-direction: column; gap: .8em; min-width: 0 }
h1, h2 { color: #a9b8d0; font-size: .9em; letter-spacing: .1em; text-transform: uppercase }
h2:not(:first-child) { margin-top: 1em }
p { font-size: 1em }

/* Only the latest call is yellow, so that it catches the eye. */
.waiting { --ticket: #2a4068; --ticket-ink: white }

.calls { display: grid; gap: .6em; margin: 0; padding: 0; list-style: none }

/* Twenty calls take eight rows, which have to leave room for the footer. */
.calls.crowded { grid-template-columns: repeat(3, 1fr); row-gap: .45em }

.calls li {
  display: grid;
  grid-template-columns: 1fr auto 1fr;
  align-items: center;
  padding: .35em .7em;
  border-radius: .3em;
  background: #1b2c49;
  font-size: 2.3em;
  font-weight: 600;
  line-height: 1.2;
  white-space: nowrap;
}

.calls.crowded li { column-gap: .35em }
.calls.crowded li:not(:first-child) { grid-template-columns: auto 1fr auto; justify-items: center; padding: .22em .55em; font-size: 1.15em }
.calls span { text-align: end }
.calls li:first-child { grid-column: 1 / -1; background: var(--ticket); color: var(--ticket-ink); font-size: 2.9em }
.calls.crowded li:first-child { font-size: 2.5em }
.calls li:first-child strong { font-size: 2.3em; font-weight: 800 }

footer { grid-column: 1 / -1; justify-content: space-between; color: #a9b8d0; font-size: .8em }
footer .address strong { color: #f4f1e8; overflow-wrap: anywhere }
footer a { display: flex; align-items: center; gap: .4em; color: var(--ticket); font-weight: 700; text-decoration: none }

@media (prefers-reduced-motion: no-preference) {
  .calls li:first-child { animation: flash .7s 4 }
}

@keyframes flash { 50% { background: white } }

@media (max-width: 50rem) {
  .board { grid-template: auto 1fr auto / 1fr; padding-inline: 1em }
  .calls { font-size: .65em }
}
