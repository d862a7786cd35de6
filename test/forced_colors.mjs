#!/usr/bin/env node
// Looks at the page's pixels with forced colors, in a light theme and a dark one.
import { withTab } from "./support/chromium.mjs"

// WCAG's least contrast for text, and for a shape that means something.
const readable = 4.5
const visible = 3

function check(isTrue, what) {
  if (isTrue) return
  console.error(`failed: ${what}`)
  process.exitCode = 1
}

// Each of these is a relative luminance, from 0 to 1.
const contrast = (a, b) => (Math.max(a, b) + 0.05) / (Math.min(a, b) + 0.05)

async function setColors(tab, theme, forced) {
  await tab.send("Emulation.setEmulatedMedia", {
    features: [
      { name: "prefers-color-scheme", value: theme },
      { name: "forced-colors", value: forced },
    ],
  })
  await tab.settle()
}

const boxesOf = (tab, selector) => tab.run(
  it => [...document.querySelectorAll(it)].map(found => found.getBoundingClientRect().toJSON()),
  selector,
)

// Takes a picture, and returns for each box the luminance of its darkest pixel, its lightest and
// its middle one. `standsOut` is its best contrast with the page's background.
async function look(tab, boxes) {
  const { data } = await tab.send("Page.captureScreenshot", { optimizeForSpeed: true })
  const [paper, ...seen] = await tab.run(async (png, boxes) => {
    const picture = await createImageBitmap(new Blob([Uint8Array.from(atob(png), it => it.charCodeAt())]))
    const pen = new OffscreenCanvas(picture.width, picture.height).getContext("2d")
    pen.drawImage(picture, 0, 0)
    const linear = it => it <= 10 ? it / 3295 : ((it / 255 + 0.055) / 1.055) ** 2.4
    const luminances = (...area) => {
      const bytes = pen.getImageData(...area.map(it => Math.round(it * devicePixelRatio))).data
      return Array.from({ length: bytes.length / 4 }, (_, at) =>
        0.2126 * linear(bytes[4 * at]) + 0.7152 * linear(bytes[4 * at + 1]) + 0.0722 * linear(bytes[4 * at + 2]))
    }

    return boxes.map(({ x, y, width, height }) => {
      const all = luminances(x, y, width, height)
      return {
        darkest: all.reduce((a, b) => Math.min(a, b)),
        lightest: all.reduce((a, b) => Math.max(a, b)),
        middle: luminances(x + width / 2, y + height / 2, 1, 1)[0],
      }
    })
  }, data, [{ x: 0, y: 0, width: 1, height: 1 }, ...boxes])

  return seen.map(it => ({
    ...it,
    standsOut: Math.max(contrast(it.darkest, paper.middle), contrast(it.lightest, paper.middle)),
  }))
}

const lookAt = async (tab, selector) => look(tab, await boxesOf(tab, selector))

// The budget's line crosses the far end of some bars, and mustn't pass for the bar itself.
const leftHalf = box => ({ ...box, width: box.width / 2 })

async function checkCurrentStep(tab, where) {
  const [name] = await lookAt(tab, "[aria-current] span")
  check(contrast(name.darkest, name.lightest) >= readable, `${where}: the current step can be read`)

  // The far end of a step's link has no letters on it.
  const ends = (await boxesOf(tab, "nav [aria-current], nav a:last-child"))
    .map(it => ({ x: it.right - 3, y: it.bottom - 3, width: 1, height: 1 }))
  const [current, other] = await look(tab, ends)
  check(contrast(current.middle, other.middle) >= visible, `${where}: the current step stands out`)
}

async function checkStudent(tab, theme) {
  await tab.visit("/?step=together")
  const blocks = await lookAt(tab, ".blocks i")
  check(blocks.filter(it => it.standsOut >= visible).length === 10, `${theme}: ten blocks show`)
  await checkCurrentStep(tab, `${theme}, At once`)

  await tab.visit("/?step=budget")
  const bars = await look(tab, (await boxesOf(tab, ".track .base")).map(leftHalf))
  check(bars.filter(it => it.standsOut >= visible).length === 6, `${theme}: six bars show`)

  // The first two bars are those of the Tinker and the Wren.
  const [baseKey, extraKey] = await lookAt(tab, ".legend i")
  const upgrades = await lookAt(tab, "li:nth-child(-n + 2) .extra")
  const match = (parts, key) => parts.every(it => contrast(it.middle, key.middle) < 1.1)
  check(
    [baseKey, extraKey, ...upgrades].every(it => it.standsOut >= visible)
      && contrast(baseKey.middle, extraKey.middle) >= visible
      && match(bars.slice(0, 2), baseKey)
      && match(upgrades, extraKey),
    `${theme}: the legend tells upgrades from base prices`,
  )

  await checkCurrentStep(tab, `${theme}, Budget`)
  const [{ x, y }] = await boxesOf(tab, "[aria-current] span")
  await tab.send("Input.dispatchMouseEvent", { type: "mouseMoved", x: x + 5, y: y + 5 })
  await tab.settle()
  await checkCurrentStep(tab, `${theme}, Budget, under the mouse`)
  await tab.send("Input.dispatchMouseEvent", { type: "mouseMoved", x: 0, y: 0 })
}

// Marks the elements that draw nothing but their background, which forced colors would take away.
function markShapes() {
  for (const it of document.querySelectorAll(".page :empty:not(svg *, input)")) {
    const isPainted = getComputedStyle(it).backgroundColor !== "rgba(0, 0, 0, 0)"
    it.toggleAttribute("data-shape", isPainted && it.offsetWidth > 0 && it.offsetHeight > 0)
  }
}

function findWords() {
  const found = []
  const walker = document.createTreeWalker(document.querySelector(".page"), NodeFilter.SHOW_TEXT)
  for (let node; (node = walker.nextNode());) {
    const range = new Range()
    range.selectNode(node)
    const box = range.getBoundingClientRect()
    const isShown = box.width > 0 && node.parentElement.offsetWidth > 1
    if (isShown && /\w/.test(node.data)) found.push({ ...box.toJSON(), text: node.data })
  }

  return found
}

async function checkEverything(tab, theme, address) {
  await setColors(tab, theme, "none")
  await tab.visit(address)
  await tab.run(markShapes)
  await setColors(tab, theme, "active")
  const shapes = (await boxesOf(tab, "[data-shape]")).map(leftHalf)
  const words = await tab.run(findWords)
  const seen = await look(tab, [...shapes, ...words])
  const lost = shapes.filter((_, at) => seen[at].standsOut < visible)
  const faint = words.filter((_, at) => {
    const { darkest, lightest } = seen[shapes.length + at]
    return contrast(darkest, lightest) < readable
  })

  check(lost.length === 0, `${theme}, ${address}: ${lost.length} of ${shapes.length} shapes vanish`)
  check(faint.length === 0, `${theme}, ${address}: can't read ${faint.map(it => it.text).join(", ")}`)
}

await withTab(async tab => {
  // The window is tall enough for the longest screen.
  await tab.send("Emulation.setDeviceMetricsOverride", {
    width: 1280, height: 1700, deviceScaleFactor: 2, mobile: false,
  })

  for (const theme of ["light", "dark"]) {
    await tab.visit("/")
    await tab.click("A student")
    await setColors(tab, theme, "active")
    await checkStudent(tab, theme)

    const steps = await tab.run(() => [...document.querySelectorAll("nav a")].map(it => `/${it.search}`))
    for (const address of [...steps, "/nowhere"]) await checkEverything(tab, theme, address)

    // These are the results when nothing fits, and then with a compromise.
    await tab.visit("/")
    await tab.click("A filmmaker who wants it all")
    await checkEverything(tab, theme, "/?step=results")
    await tab.click("I can live with this")
    await checkEverything(tab, theme, "/?step=results")
  }
})
