.welcome { display: flex; flex-wrap: wrap; place-content: center; align-items: center; gap: 2rem 5rem; min-height: 100dvh; padding: 1.5rem 1rem }
.pitch { --gap: 1.25rem; max-width: 27rem }
.picture { font-size: clamp(1.2rem, 3vw, 1.75rem) }
h1 { font-size: clamp(1.9rem, 5vw, 3rem); line-height: 1.1 }
ul { --gap: .5rem; margin: 0; padding: 0; list-style: none }
li { display: flex; align-items: center; gap: .6rem }
