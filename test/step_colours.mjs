#!/usr/bin/env node
// Reads the colours of the explanation's steps, which Stet's page tests can't.
import assert from "node:assert/strict"
import { withSite } from "./chromium.mjs"

await withSite(process.env.SITE, async (open) => {
  const tab = await open()
  const [estimate, catchUp, extraUse] = await tab.run(() =>
    ["estimate_error", "catch_up", "extra_use"].map(
      (cause) => getComputedStyle(document.querySelector(`.cause-${cause}`)).color,
    ),
  )

  assert.equal(estimate, catchUp, "the estimate's step has the colour of catch-up")
  assert.notEqual(estimate, extraUse, "other causes have other colours")
})
