@import "stet/look";

/* This is --gold, which has to be written out here, since the build works from its value. */
@palette { color: #ffd98a }

:root {
  --night: #0e0b1f;
  --dusk: #16122c;
  --line: #2e2850;
  --gold: #ffd98a;
  --font-heading: "Iowan Old Style", "Palatino Linotype", Palatino, Georgia, "Liberation Serif", serif;
}

body { background: var(--night) }

/* The page is always night, and its controls are violet in place of gray. */
.dark {
  --background: var(--night);
  --card: #1c1738;
  --popover: var(--card);
  --muted: #272148;
  --secondary: var(--muted);
  --accent: #322b5a;
  --border: var(--line);
  --muted-foreground: #b0a9d2;
  --primary: var(--gold);
  --primary-foreground: var(--card);
}

/* A gait has one color wherever it's shown. The element sets the hue, from guide.stet. */
.gait { color: oklch(80% 0.15 var(--gait-hue)) }

h2, h3 { margin: 0; font-family: var(--font-heading); font-weight: 400; letter-spacing: 0 }

h2 { font-size: 1.6em }

/* A heading is only given the focus to bring it into view. */
h2:focus { outline: none }

/* News goes in the sky over the stair, where it covers no control. */
@media (min-width: 62rem) {
  .toasts { --toasts-inset: 4.5rem auto auto 1.5rem; width: 15rem }
}

/* Where the stair is pinned to the top, it mustn't hide what has the focus. */
@media (max-width: 40rem), (max-width: 56rem) and (orientation: portrait) {
  :root { scroll-padding-top: 50svh }
}
