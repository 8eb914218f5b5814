h1 { font-size: 1.25rem }
select { width: auto }
.who { display: grid; justify-items: center; gap: .25rem; padding-block: .25rem .75rem; text-align: center; overflow-wrap: anywhere }
.who h2 { margin: 0; font-size: 1.35rem }
.who p { margin: 0 }
.my-desk > button { width: 100% }
.large { margin-bottom: .5rem; font-size: 2.75rem }

/* Finish takes the place of Call next, so it has another color to tell them apart. */
.my-desk:has(.finish) { border-color: #14703f; box-shadow: 0 0 0 1px #14703f }
.finish { background: #14703f; color: white }
