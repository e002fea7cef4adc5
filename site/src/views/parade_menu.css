.choices { display: grid }
.choices :global(button) { justify-content: start }
hr { margin: 0.4rem 0 }
small { padding: 0.5rem 0.75rem 0; color: var(--muted-foreground) }
