#!/usr/bin/env node
// Reads a gait's color as the built page's style sheets give it, which Stet's page tests can't do.
import assert from "node:assert/strict"
import { after, test } from "node:test"
import { openSite } from "./support/chromium.mjs"
import { canter, firstClimb, linkTo } from "./support/samples.mjs"

const log = JSON.stringify({ kept: [canter], tried: [canter] })
const site = await openSite(process.env.SITE, `localStorage.setItem("notebook", '${log}')`)
after(() => site.close())

const colorOf = selector =>
  site.evaluate(`getComputedStyle(document.querySelector("${selector}")).color`)

test("a gait has one color in every view, and a ball is ivory until it has a gait", async () => {
  await site.visit(linkTo(firstClimb))
  await site.click("Keep")
  await site.clickAtOnce("Throw", "Pause")
  assert.equal(await colorOf(".ball"), "oklch(0.96 0.02 90)")

  await site.clickAtOnce("Play Canter")
  const replayed = ".ball:not(.faint)"
  const places = [".finds li", ".map .settled", ".score tbody tr", ".settings span", replayed]
  for (const place of places) assert.equal(await colorOf(place), "oklch(0.8 0.15 80)", place)
})
