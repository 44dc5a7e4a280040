.gains { max-height: 12.4rem; margin: 0.5rem 0 0; padding: 0; overflow-y: auto; list-style: none; font-size: 0.8125rem; scrollbar-width: thin }
li { margin: 0; padding: 0.15rem 0 }
span { color: var(--muted-foreground) }
.price { color: var(--refused-text) }
