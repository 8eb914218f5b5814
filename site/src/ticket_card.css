.ticket { width: 100%; max-width: 30rem; margin-inline: auto; color: var(--ticket-ink); text-align: center }
.out { --ticket: light-dark(#dbe7fa, #1f3557); --ticket-ink: light-dark(#12294d, #eef3fc) }
.late { --ticket: light-dark(#fcdcd2, #57241a); --ticket-ink: light-dark(#611706, #ffece6) }
.called { --ticket: #14703f; --ticket-ink: white }

/* Each half has a quarter circle cut from the two corners where it meets the other. */
.ticket > div {
  display: grid;
  gap: .25rem;
  padding: 1.25rem 1.5rem;
  border-radius: 1rem 1rem 0 0;
  background: var(--ticket);
  mask: radial-gradient(circle at .8rem var(--fold, 100%), transparent .77rem, black .8rem) -.8rem 0;
}

.ticket > .news { --fold: 0%; border-top: 2px dashed var(--background); border-radius: 0 0 1rem 1rem }

div, h1, h2, p, small { margin: 0; color: inherit }
h1 { display: grid; font-size: 5.5rem; font-weight: 800; line-height: 1.1 }
h1 small { font-size: .8rem; font-weight: 650; letter-spacing: .14em; text-transform: uppercase }
h2 { font-size: 1.5rem }
.called h2 { font-size: 2.5rem }
.reason { font-weight: 600; overflow-wrap: anywhere }
