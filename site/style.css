@import "stet/look";

@palette { color: #8f7bf0; buttons: ink }

:root {
  --night: #0e0b1f;
  --font-heading: "Iowan Old Style", "Palatino Linotype", Palatino, Georgia, "Liberation Serif", serif;
}

body { background: var(--night) }

h2 { margin: 0; font-size: 1.35rem; font-weight: 400 }
