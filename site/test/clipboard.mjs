#!/usr/bin/env node
// Copies a link in a Chromium that refuses the clipboard, which Stet's page tests can't do.
import assert from "node:assert/strict"
import { after, test } from "node:test"
import { openSite } from "./support/chromium.mjs"
import { firstClimb, linkTo } from "./support/samples.mjs"

const site = await openSite(process.env.SITE)
after(() => site.close())

const field = `document.querySelector("dialog input")`
const textOf = selector => site.evaluate(`document.querySelector("${selector}").innerText`)

// Returns the link that's offered in the dialog.
async function askToCopy() {
  await site.click("Copy link")
  return site.evaluate(`until(() => ${field}).then(() => ${field}.value)`)
}

test("a link that the browser won't copy is shown whole, and its piece is unchanged", async () => {
  await site.visit(linkTo(firstClimb))
  const origin = await site.evaluate("location.origin")
  const permission = { name: "clipboard-write" }
  await site.send("Browser.setPermission", { origin, permission, setting: "denied" })
  await site.click("Keep")

  assert.equal(await askToCopy(), origin + linkTo(firstClimb))
  const advice = "This browser wouldn’t copy the link, so copy it from here."
  assert.equal(await textOf("dialog p"), advice)
  assert.doesNotMatch(await textOf("body"), /Link copied/)

  await site.click("Close")
  await site.evaluate(`until(() => !${field})`)
  assert.equal(await askToCopy(), origin + linkTo(firstClimb))
})
