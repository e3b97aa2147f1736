#!/usr/bin/env node
// Reads the page's pixels in a light and a dark high-contrast theme, which a page test can't turn on.
import assert from "node:assert/strict"
import { withPage } from "./chromium.mjs"

const faults = []

// Waits until the last change is drawn, and every color that it set fading has arrived.
async function settle(page) {
  await page.run(() => new Promise(done => requestAnimationFrame(() => requestAnimationFrame(done))))
  await page.until(() => document.getAnimations().every(it => it.playState !== "running"))
}

// The shades in each box, commonest first. A shade is a luminance plus the 0.05 of WCAG's ratio.
async function shades(page, boxes) {
  await settle(page)
  const { data } = await page.send("Page.captureScreenshot")
  return page.run(async (png, boxes) => {
    const picture = await createImageBitmap(new Blob([Uint8Array.from(atob(png), c => c.charCodeAt(0))]))
    const pen = new OffscreenCanvas(picture.width, picture.height).getContext("2d")
    pen.drawImage(picture, 0, 0)
    const linear = byte => byte <= 10 ? byte / 3294.6 : ((byte / 255 + 0.055) / 1.055) ** 2.4
    return boxes.map(({ x, y, width, height }) => {
      const { data } = pen.getImageData(...[x, y, width, height].map(n => Math.round(n * devicePixelRatio)))
      const counts = new Map()
      for (let i = 0; i < data.length; i += 4) {
        const shade = 0.2126 * linear(data[i]) + 0.7152 * linear(data[i + 1]) + 0.0722 * linear(data[i + 2])
        counts.set(shade + 0.05, (counts.get(shade + 0.05) ?? 0) + 1)
      }

      return [...counts].sort((a, b) => b[1] - a[1]).map(([shade]) => shade)
    })
  }, data, boxes)
}

const contrast = shades => Math.max(...shades) / Math.min(...shades)

const boxesOf = (page, selector) => page.run(
  selector => [...document.querySelectorAll(selector)].map(it => it.getBoundingClientRect().toJSON()),
  selector,
)

const textsOf = (page, selector) => page.run(
  selector => [...document.querySelectorAll(selector)].map(it => it.textContent.trim()),
  selector,
)

async function click(page, label) {
  await page.run(label => [...document.querySelectorAll("button")].find(it => it.textContent === label).click(), label)
  await settle(page)
}

function expectAtLeast(least, ratio, what) {
  if (!(ratio >= least)) faults.push(`${what} has a contrast of ${ratio.toFixed(1)}, and needs ${least.toFixed(1)}`)
}

const chosen = ".cell[aria-pressed=true]", others = ".cell[aria-pressed=false]"

async function checkGrid(page, name, figures, parts) {
  assert.deepEqual(await textsOf(page, `${chosen} :is(b, small)`), figures)
  for (const part of parts) {
    const boxes = [...await boxesOf(page, `${chosen} ${part}`), ...await boxesOf(page, `${others} ${part}`)]
    const [own, ...rest] = (await shades(page, boxes)).map(contrast)
    expectAtLeast(Math.max(7, 0.9 * Math.min(...rest)), own, `${name}: the chosen cell's ${part}`)
  }

  await checkMarked(page, `${name}: the chosen cell`, chosen, others)
}

// The first of `marked` has another background than the first of `plain`.
async function checkMarked(page, what, marked, plain) {
  const boxes = [(await boxesOf(page, marked))[0], (await boxesOf(page, plain))[0]]
  expectAtLeast(2, contrast((await shades(page, boxes)).map(([commonest]) => commonest)), what)
}

async function checkHandle(page, theme) {
  // At 17:08 it's between two ticks, and clear of their words.
  const [strip] = await boxesOf(page, ".strip")
  const round = { x: strip.x + strip.width * 480 / 3600 - 10, y: strip.y + 5, width: 20, height: 5 }
  expectAtLeast(7, contrast((await shades(page, [round]))[0]), `${theme}: the timeline's handle`)
}

// Every word that's showing can be read, other than those of a control that's off.
async function checkWords(page, name) {
  const words = await page.run(() => {
    const found = [], walker = document.createTreeWalker(document.body, NodeFilter.SHOW_TEXT)
    while (walker.nextNode()) {
      const text = walker.currentNode, range = new Range()
      range.selectNode(text)
      const [box] = range.getClientRects()
      const isLeftOut = text.parentElement.closest(":disabled, [aria-disabled=true], .sr-only, svg")
      if (!box || box.width < 2 || !text.data.trim() || isLeftOut) continue
      const onTop = document.elementFromPoint(box.x + box.width / 2, box.y + box.height / 2)
      if (text.parentElement.contains(onTop)) found.push({ ...box.toJSON(), text: text.data })
    }

    return found
  })

  assert.ok(words.length > 100)
  for (const [i, found] of (await shades(page, words)).entries()) {
    expectAtLeast(4.5, contrast(found), `${name}: "${words[i].text}"`)
  }
}

// Each mark that's drawn in the page's own colors shows on what's behind it, which is the commonest
// shade of its box while it's hidden.
async function checkMarks(page, theme) {
  for (const selector of ["polyline.nearest", "polyline.pooled", ".legend .waiting", ".bar"]) {
    const box = await page.run(selector => {
      const mark = document.querySelector(selector)
      return (mark.closest("svg") ?? mark).getBoundingClientRect().toJSON()
    }, selector)

    const show = value => page.run((it, value) => { document.querySelector(it).style.visibility = value }, selector, value)
    const [shown] = await shades(page, [box])
    await show("hidden")
    const [hidden] = await shades(page, [box])
    await show("")
    const own = shown.filter(shade => !hidden.includes(shade))
    expectAtLeast(3, Math.max(1, ...own.map(shade => contrast([shade, hidden[0]]))), `${theme}: ${selector}`)
  }
}

async function check(page, theme) {
  await checkHandle(page, theme)
  await page.until(() => document.querySelectorAll(".cell").length === 49)
  await checkGrid(page, `${theme} heat map`, ["1,168", "+10"], ["b", "small"])
  await checkWords(page, `${theme} heat map`)

  await click(page, "Over many evenings")
  await click(page, "5")
  await click(page, "Run")
  await page.until(() => document.querySelector(".progress").textContent.includes("5 of 5"))
  assert.equal((await boxesOf(page, `${chosen} .mark-better`)).length, 1)
  await checkGrid(page, `${theme} study`, ["1,183.6", "+6.0"], ["b", "small", ".mark"])
  await checkWords(page, `${theme} study`)

  // At 18:00 no part of a chart is dimmed.
  await page.run(() => document.querySelector("[aria-label=Time]").focus())
  await page.send("Input.dispatchKeyEvent", { type: "keyDown", key: "End", windowsVirtualKeyCode: 35 })
  await page.until(() => document.querySelector(".clock b").textContent === "18:00:00")
  await checkMarks(page, theme)

  await click(page, "Inside a pool")
  await click(page, "Find one where solving wins")
  await checkWords(page, `${theme} pool`)
  await checkMarked(page, `${theme}: a pool's match`, "td.solved", "td:not(.solved)")

  await click(page, "Every passenger")
  await checkWords(page, `${theme} passengers`)
}

await Promise.all(["light", "dark"].map(theme => {
  const media = { "forced-colors": "active", "prefers-color-scheme": theme }
  return withPage({ width: 1440, height: 2300, pixelRatio: 2, media }, page => check(page, theme))
}))

assert.deepEqual(faults, [])
