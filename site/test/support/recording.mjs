// Measures recorded sound.
export const sampleRate = 24_000

export class Recording {
  constructor(left, right) {
    this.left = left
    this.right = right
  }

  between(from, to) {
    const cut = samples => samples.slice(from * sampleRate, to * sampleRate)
    return new Recording(cut(this.left), cut(this.right))
  }

  // When the first sound begins, in seconds.
  get onset() {
    return this.left.findIndex(sample => Math.abs(sample) > 1e-5) / sampleRate
  }

  // The sound clips if this reaches 1.
  get peak() {
    return this.left.concat(this.right).reduce((most, it) => Math.max(most, Math.abs(it)), 0)
  }

  get level() {
    return Math.sqrt((power(this.left) + power(this.right)) / 2)
  }

  // From -1 if it's all on the left to 1 if it's all on the right.
  get balance() {
    return (power(this.right) - power(this.left)) / (power(this.right) + power(this.left))
  }

  // The part of the sound's power that's in a steady sine wave of this frequency.
  shareAt(hertz) {
    let [cosines, sines, weights, total] = [0, 0, 0, 0]
    for (const [i, left] of this.left.entries()) {
      const sample = left + this.right[i]
      const weight = Math.sin((Math.PI * i) / this.left.length) ** 2
      const angle = (2 * Math.PI * hertz * i) / sampleRate
      cosines += weight * sample * Math.cos(angle)
      sines += weight * sample * Math.sin(angle)
      weights += weight
      total += weight * sample * sample
    }
    return (2 * (cosines ** 2 + sines ** 2)) / (weights * total)
  }
}

export function sum(numbers) {
  return numbers.reduce((total, number) => total + number, 0)
}

function power(samples) {
  return sum(samples.map(sample => sample * sample)) / samples.length
}
