.unmatched { display: block; margin-top: 0.5rem; overflow-wrap: anywhere }
p { margin: 0 }
ul { margin: 0.35rem 0 0; padding-inline-start: 1.1rem }
li { margin: 0.15rem 0 0 }
