@import "stet/look";

@palette { color: #8f7bf0; buttons: ink }

:root {
  --night: #0e0b1f;
  --dusk: #16122c;
  --line: #2e2850;
  --gold: #ffd98a;
  --font-heading: "Iowan Old Style", "Palatino Linotype", Palatino, Georgia, "Liberation Serif", serif;
}

body { background: var(--night) }

h2 { margin: 0; font-size: 1.35rem; font-weight: 400 }

/* News goes in the sky over the stair, where it covers no control. */
.toasts { --toasts-inset: 4.5rem auto auto 1.5rem; width: 15rem }
