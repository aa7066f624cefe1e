.octaves { position: absolute; inset: 3.25rem 1rem auto auto; width: min(11rem, 26%); margin: 0 }

svg { overflow: visible }

polygon { fill: #8f7bf0; fill-opacity: 0.14 }

path { stroke: currentColor; stroke-width: 3; stroke-linecap: round }

figcaption { margin: 0; font-size: 0.72rem; text-align: center; white-space: nowrap }

@media (max-width: 40rem), (max-height: 32rem) {
  .octaves { display: none }
}
