.help { width: min(40rem, 100% - 2rem); max-width: none }

h2 { margin-bottom: 1.5rem }

p { color: var(--foreground) }

.help :global(dl.shortcuts) { display: block; columns: 14rem; column-gap: 2rem }
