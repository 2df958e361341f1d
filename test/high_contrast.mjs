#!/usr/bin/env node
// Reads the charts with forced colours on, which Stet's page tests can't set.
import assert from "node:assert/strict"
import { withSite } from "./chromium.mjs"
import { isReadable, isSeen, looksOf } from "./pixels.mjs"

async function openInHighContrast(open, scheme, width) {
  const tab = await open()

  // The window is tall enough to show all the charts at once.
  const screen = { width, height: 3200, deviceScaleFactor: 2, mobile: false }
  await tab.send("Emulation.setDeviceMetricsOverride", screen)
  await tab.send("Emulation.setEmulatedMedia", {
    features: [
      { name: "forced-colors", value: "active" },
      { name: "prefers-color-scheme", value: scheme },
    ],
  })

  return tab
}

function expectAll(looks, isRight, what) {
  assert.notEqual(looks.length, 0, `${what}: there are none`)
  assert.deepEqual(looks.filter((it) => !isRight(it)).slice(0, 3), [], what)
}

async function checkFirstHousehold(tab) {
  const [sketch, bills, ways, steps, figures, handles, strips, newPrices] = await looksOf(tab, [
    "#sketch .block:first-child",
    "#bills .block:nth-child(2)",
    ".way .block",
    "#why li:not(.cause-price_change) .bar",
    ".figure, .bill[aria-pressed=true] .month-name",
    ".handle",
    ".strip",
    ".strip .new-price",
  ])

  assert.deepEqual([sketch, bills, ways, steps].map((it) => it.length), [12, 12, 18, 5])
  expectAll([...sketch, ...bills, ...ways, ...steps], isSeen, "every bar can be seen")
  for (const text of ["460", "530", "+154", "+159", "£355", "Feb"]) {
    expectAll(figures.filter((it) => it.text === text), isReadable, `${text} can be read`)
  }

  expectAll([...handles, ...strips, ...newPrices], isSeen, "the strips show the price change")
}

await withSite(process.env.SITE, async (open) => {
  for (const scheme of ["light", "dark"]) {
    console.log(`The first household, ${scheme}`)
    await checkFirstHousehold(await openInHighContrast(open, scheme, 1280))
  }
})
