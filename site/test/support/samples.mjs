// The throws and pieces that scripts use, as the page saves them.
export const tiptoe = { ball: "wood", push: 1, lift: 13 }
export const canter = { ball: "rubber", push: 15, lift: 20 }
export const woodWalk = { ball: "wood", push: 12, lift: 29 }
export const glassWalk = { ball: "glass", push: 4, lift: 1 }

export function loudPart(thrown, note = 0) {
  return { throw: thrown, note, loudness: "loud" }
}

// A piece whose parts all play in every bar.
export function air(parts, length = 32) {
  const bars = Array.from({ length }, (_, i) => i + 1)
  return { name: "Air", last_bar: length, parts: parts.map(part => ({ ...part, bars })) }
}

export const firstClimb = {
  name: "First climb",
  last_bar: 2,
  parts: [
    { throw: canter, note: 0, loudness: "loud", bars: [1] },
    { throw: woodWalk, note: 7, loudness: "soft", bars: [2] },
  ],
}

export function linkTo(piece) {
  return `/#piece=${Buffer.from(JSON.stringify(piece)).toString("base64url")}`
}
