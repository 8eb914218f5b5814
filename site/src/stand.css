.choices { margin-top: 18dvh; text-align: center }
.choices h1 { font-size: 2.5rem }
.choices button.big { min-height: 6rem; font-size: 1.6rem }
.sign-in.signed-out-stand { margin-top: 12dvh }
