// The pieces that scripts open.
export const tiptoe = {
  name: "Tiptoe",
  last_bar: 1,
  parts: [{ throw: { ball: "wood", push: 1, lift: 13 }, note: 0, loudness: "loud", bars: [1] }],
}

export const firstClimb = {
  name: "First climb",
  last_bar: 2,
  parts: [
    { throw: { ball: "rubber", push: 15, lift: 20 }, note: 0, loudness: "loud", bars: [1] },
    { throw: { ball: "wood", push: 12, lift: 29 }, note: 7, loudness: "soft", bars: [2] },
  ],
}

export function linkTo(piece) {
  return `/#piece=${Buffer.from(JSON.stringify(piece)).toString("base64url")}`
}
