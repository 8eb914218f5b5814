@import "stet/look";

@palette { color: #1f4b8f; gray: warm }

:root {
  --font-size: 15px;
  --ticket: #ffd45c;
  --ticket-ink: #2b2103;
}

.sign-in { width: 100%; max-width: 24rem; margin-inline: auto }
.signed-out { visibility: hidden }
.sign-in-again { width: 26rem; border: 0; background: none; box-shadow: none }
.sign-in-again[open] { display: grid; gap: 1rem }
.sign-in-again > .row { order: -1 }
.sign-in-again::backdrop { background: var(--background) }
fieldset[name=code] { display: contents }
