.issued { gap: 1rem; text-align: center }
.slip { display: grid; gap: .5rem; margin-block: .5rem; overflow-wrap: anywhere }
.slip p { margin: 0 }
.big-number { font-size: 3.5rem }
.code { font-family: ui-monospace, monospace; font-size: 2rem; font-weight: 700; letter-spacing: .06em }
