#!/usr/bin/env node
// Reads the charts with forced colours on, which Stet's page tests can't set.
import assert from "node:assert/strict"
import { withSite } from "./chromium.mjs"
import { isReadable, isSeen, looksOf } from "./pixels.mjs"

async function openInHighContrast(open, scheme, width) {
  const tab = await open()

  // The window is tall enough to show all the charts at once.
  const screen = { width, height: width > 500 ? 2000 : 3800, deviceScaleFactor: 2, mobile: false }
  await tab.send("Emulation.setDeviceMetricsOverride", screen)
  await tab.send("Emulation.setEmulatedMedia", {
    features: [
      { name: "forced-colors", value: "active" },
      { name: "prefers-color-scheme", value: scheme },
    ],
  })

  return tab
}

function expectAll(looks, isRight, what) {
  assert.notEqual(looks.length, 0, `${what}: there are none`)
  assert.deepEqual(looks.filter((it) => !isRight(it)).slice(0, 3), [], what)
}

async function checkFirstHousehold(tab) {
  const [sketch, bills, ways, steps, figures, handles, strips, newPrices] = await looksOf(tab, [
    "#sketch .block:first-child",
    "#bills .block:nth-child(2)",
    ".way .block",
    "#why li:not(.cause-price_change) .bar",
    ".figure, .bill[aria-pressed=true] .month-name",
    ".handle",
    ".strip",
    ".strip .new-price",
  ])

  assert.deepEqual([sketch, bills, ways, steps].map((it) => it.length), [12, 12, 18, 5])
  expectAll([...sketch, ...bills, ...ways, ...steps], isSeen, "every bar can be seen")
  for (const text of ["460", "530", "+154", "+159", "£355", "Feb"]) {
    expectAll(figures.filter((it) => it.text === text), isReadable, `${text} can be read`)
  }

  expectAll([...handles, ...strips, ...newPrices], isSeen, "the strips show the price change")
}

// Whatever the page is showing, all that's drawn can be made out, and told apart.
async function checkEverything(tab) {
  const [marks, words, keys, fills, open, closed] = await looksOf(tab, [
    ".block, .swatch:not(.ink-last_year), .bar, .strip, .new-price, .handle, .on-last-year .last-year",
    ".figure, :is(#bills, #comparison) .month-name, .date",
    ".step:has(#bills) .swatch",
    ".timeline:not(:has(.on-last-year)) #sketch .block, #bills .block, .way .block, .swatch",
    ".bill[aria-pressed=true]",
    ".bill[aria-pressed=false]",
  ])

  expectAll(marks.filter((it) => it.width > 0 && it.height > 0), isSeen, "every mark can be seen")
  expectAll(words, isReadable, "every figure can be read")

  // A sliver is all outline, and the charges' outline has other bars inside it.
  const inkOf = (look) => look.name.match(/ink-\w+/)[0]
  const keyFor = (look) => keys.find((key) => inkOf(key) === inkOf(look))
  const filled = fills.filter((it) => it.height >= 8 && inkOf(it) !== "ink-charges")
  expectAll(filled, (it) => it.fill === keyFor(it).fill, "every bar matches its key")
  assert.equal(new Set(keys.map((it) => it.fill)).size, keys.length, "no two keys are alike")

  expectAll(open, (it) => it.sides > 0.9, "the open bill has a frame")
  expectAll(closed, (it) => it.sides < 0.9, "no other bill has a frame")
}

// Presses a button by its words or its name.
function press(tab, label) {
  return tab.run((label) => {
    const buttons = [...document.querySelectorAll("button")]
    buttons.find((it) => (it.ariaLabel ?? it.textContent).startsWith(label)).click()
  }, label)
}

// Between them, these draw every kind of bar.
const presses = ["A winter away", "Time to pay", "April's bill", "Last year"]

await withSite(process.env.SITE, async (open) => {
  for (const [scheme, width] of [["light", 1280], ["dark", 1280], ["dark", 390]]) {
    const tab = await openInHighContrast(open, scheme, width)
    console.log(`The first household, ${scheme}, ${width} pixels wide`)
    await checkEverything(tab)
    await checkFirstHousehold(tab)
    for (const label of presses) {
      console.log(`  after pressing "${label}"`)
      await press(tab, label)
      await checkEverything(tab)
    }
  }
})
