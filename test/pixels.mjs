// Judges what a tab shows by its pixels, since forced colours override what the styles say.

// This runs in the page. For each element that a selector matches, it reports how it looks in the
// picture. `ink` is the share of its pixels that stand out against the page's background, `line` is
// the same for its most solid column of pixels, and `sides` for the fainter of its two edges. `fill`
// is its commonest colour.
async function measure(png, selectors) {
  const bytes = Uint8Array.from(atob(png), (it) => it.charCodeAt(0))
  const picture = await createImageBitmap(new Blob([bytes]))
  const pen = new OffscreenCanvas(picture.width, picture.height).getContext("2d")
  pen.drawImage(picture, 0, 0)

  const linear = (it) => (it <= 10 ? it / 3294.6 : ((it + 14.025) / 269.025) ** 2.4)
  const light = ([r, g, b]) => 0.2126 * linear(r) + 0.7152 * linear(g) + 0.0722 * linear(b) + 0.05
  const background = light(pen.getImageData(0, 0, 1, 1).data)

  // WCAG asks for a contrast of 3 to 1 in a chart.
  const standsOut = (pixel) => Math.abs(Math.log(light(pixel) / background)) >= Math.log(3)

  function look(element) {
    const text = element.children.length === 0 ? element.textContent : ""
    const words = document.createRange()
    words.selectNodeContents(element)
    const box = (text ? words : element).getBoundingClientRect()
    const [x, y, width, height] = [box.x, box.y, box.width, box.height].map((it) =>
      Math.round(it * devicePixelRatio),
    )

    const { data } = pen.getImageData(x, y, Math.max(width, 1), Math.max(height, 1))
    const columns = Array(width).fill(0)
    const colours = new Map()
    for (let at = 0; at < width * height; at++) {
      const pixel = data.subarray(4 * at, 4 * at + 3)
      if (standsOut(pixel)) columns[at % width] += 1 / height
      colours.set(pixel.join(), (colours.get(pixel.join()) ?? 0) + 1)
    }

    return {
      name: `${element.className} ${text}`.trim(),
      text,
      width: box.width,
      height: box.height,
      ink: columns.reduce((a, b) => a + b, 0) / width,
      line: Math.max(...columns),
      sides: Math.min(Math.max(...columns.slice(0, 4)), Math.max(...columns.slice(-4))),
      fill: [...colours].sort((a, b) => b[1] - a[1])[0]?.[0],
    }
  }

  return selectors.map((selector) => [...document.querySelectorAll(selector)].map(look))
}

// Takes one picture, and returns a list of looks for each selector.
export async function looksOf(tab, selectors) {
  await tab.run(() => Promise.allSettled(document.getAnimations().map((it) => it.finished)))
  const { data } = await tab.send("Page.captureScreenshot")
  return tab.run(measure, data, selectors)
}

// A bar is solid or has an outline, which may be dashed.
export const isSeen = (look) => look.line >= 0.4

// Text has strokes, and gaps between them. Small bold figures are up to 40% ink, and blots over 60%.
export const isReadable = (look) => look.ink >= 0.08 && look.ink <= 0.5
