#!/usr/bin/env node
// Looks at the pixels of the built page with forced colors on, in a light and a dark scheme.
import assert from "node:assert/strict"
import { test } from "node:test"
import { openSite } from "./support/chromium.mjs"
import { sum } from "./support/recording.mjs"
import { air, firstClimb, linkTo, woodWalk } from "./support/samples.mjs"

// Runs in the page, for a listener who has made one throw.
function prepare(thrown) {
  localStorage.setItem("notebook", JSON.stringify({ kept: [thrown], tried: [thrown] }))

  window.isStill = () => document.getAnimations().length === 0

  window.readPicture = async base64 => {
    const bytes = Uint8Array.from(atob(base64), it => it.charCodeAt(0))
    const bitmap = await createImageBitmap(new Blob([bytes]))
    const pen = new OffscreenCanvas(bitmap.width, bitmap.height).getContext("2d")
    pen.drawImage(bitmap, 0, 0)
    return pen
  }

  // The relative luminance of each of an element's pixels.
  window.luminances = (picture, element) => {
    const { x, y, width, height } = element.getBoundingClientRect()
    const { data } = picture.getImageData(x, y, width, height)
    const linear = at => ((data[at] / 255 + 0.055) / 1.055) ** 2.4
    const luminance = at => 0.2126 * linear(at) + 0.7152 * linear(at + 1) + 0.0722 * linear(at + 2)
    return Array.from({ length: data.length / 4 }, (_, i) => luminance(4 * i))
  }

  // WCAG asks this much of anything that shows a state.
  window.areDistinct = (a, b) => (Math.max(a, b) + 0.05) / (Math.min(a, b) + 0.05) >= 3
}

// The window is tall enough for the whole page.
async function openLink(context, scheme, piece) {
  const site = await openSite(process.env.SITE, `(${prepare})(${JSON.stringify(woodWalk)})`)
  context.after(() => site.close())
  const window = { width: 1000, height: 2800, deviceScaleFactor: 1, mobile: false }
  await site.send("Emulation.setDeviceMetricsOverride", window)
  const features = [
    { name: "forced-colors", value: "active" },
    { name: "prefers-color-scheme", value: scheme },
  ]
  await site.send("Emulation.setEmulatedMedia", { features })
  await site.visit(linkTo(piece))
  await site.evaluate(`until(() => document.querySelector(".opened"))`)
  return site
}

// Gives an expression for the page to evaluate.
async function takePicture(site) {
  return `await readPicture("${(await site.send("Page.captureScreenshot")).data}")`
}

// For each match, whether most of it stands out from the page's background.
async function lookFilled(site, selector) {
  return site.evaluate(`(async () => {
    const picture = ${await takePicture(site)}
    const background = luminances(picture, document.querySelector("h1"))[0]
    return [...document.querySelectorAll("${selector}")].map(element => {
      const all = luminances(picture, element)
      return all.filter(it => areDistinct(it, background)).length > all.length / 2
    })
  })()`)
}

for (const scheme of ["light", "dark"]) {
  test(`in a ${scheme} scheme, the bars, the repeats and the current bar show`, async context => {
    const site = await openLink(context, scheme, firstClimb)
    assert.deepEqual(await lookFilled(site, ".cell"), [true, false, false, true])

    await site.clickAtOnce("Try part 2", "Pause")
    assert.deepEqual(await lookFilled(site, ".pips span"), Array(8).fill(false))
    await site.clickAtOnce("Resume")

    // No dot is still fading in by the time that the gait is named.
    const fading = await site.evaluate(`
      until(() => document.querySelector(".readout h2").textContent === "Walk: even")
        .then(() => document.querySelector(".pips").getAnimations({ subtree: true }).length)
    `)
    assert.equal(fading, 0)
    assert.deepEqual(await lookFilled(site, ".pips span"), Array(8).fill(true))

    await site.clickAtOnce("Play First climb", "Pause")
    for (const place of ["the link", "the editor"]) {
      if (place === "the editor") await site.click("Keep")
      assert.deepEqual(await lookFilled(site, "thead th"), [false, true, false], place)
      assert.deepEqual(await lookFilled(site, ".cell"), [true, false, false, true], place)
    }
  })
}

// Every way in which the page says that something is on, chosen or current.
const marked = `[aria-pressed="true"], [aria-current="true"], .plays, .lit`

// Takes every mark off, and names each marked element that then looks much the same.
async function hiddenMarks(site) {
  const withMarks = await takePicture(site)
  await site.evaluate(`
    window.marks = [...document.querySelectorAll('${marked}')]
    window.names = marks.map(it => it.ariaLabel ?? (it.textContent || it.className))
    for (const element of marks) {
      element.classList.remove("plays", "lit")
      for (const name of ["aria-pressed", "aria-current"]) element.removeAttribute(name)
    }
    until(isStill)
  `)
  return site.evaluate(`(async () => {
    const [on, off] = [${withMarks}, ${await takePicture(site)}]
    return names.filter((_, at) => {
      const [before, after] = [on, off].map(picture => luminances(picture, marks[at]))
      return before.filter((it, i) => areDistinct(it, after[i])).length < before.length / 3
    })
  })()`)
}

const loudnesses = ["soft", "medium", "loud"]
const trio = air(loudnesses.map(loudness => ({ throw: woodWalk, note: 7, loudness })), 2)

// How many things of each kind are marked. The piece is open both as a link and in the editor.
const marksThroughout = { ball: 1, hint: 1, bars: 2 * trio.parts.length * trio.last_bar }
const marksMade = {
  "Play Air": { currentBar: 1 },
  "Play Walk": { playButton: 1 },
  "Try part 1": { repeats: 8 },
}

for (const scheme of ["light", "dark"]) {
  for (const [control, made] of Object.entries(marksMade)) {
    test(`in a ${scheme} scheme, on is plainly unlike off after ${control}`, async context => {
      const site = await openLink(context, scheme, trio)
      await site.click("Keep")
      await site.evaluate(`location.assign("${linkTo(trio)}")`)
      await site.evaluate(`until(() => document.querySelectorAll(".score").length === 2)`)
      await site.clickAtOnce("Hint for Soar", control)
      const count = sum(Object.values({ ...marksThroughout, ...made }))
      await site.evaluate(`until(() => document.querySelectorAll('${marked}').length === ${count})`)
      await site.clickAtOnce("Pause")
      await site.evaluate("until(isStill)")
      assert.deepEqual(await hiddenMarks(site), [])
    })
  }
}
