#!/usr/bin/env node
// A finger that stops the page as it glides is part of the scroll, even if it lands on a slider. In
// a page test, the page never glides.
import assert from "node:assert/strict"
import { setTimeout as sleep } from "node:timers/promises"
import { withPage } from "./chromium.mjs"

await withPage({ width: 390, height: 800, isTouch: true }, async ({ send, run }) => {
  const touch = (type, touchPoints, timestamp) =>
    send("Input.dispatchTouchEvent", { type, touchPoints, timestamp })
  const clock = () => run(() => document.querySelector(".clock b").textContent)

  // Its moves carry their own times, so that it's as fast on a slow machine.
  async function flick() {
    const start = Date.now() / 1000
    await touch("touchStart", [{ x: 5, y: 700 }], start)
    for (let i = 1; i <= 5; i++) await touch("touchMove", [{ x: 5, y: 700 - 80 * i }], start + i / 50)
    await touch("touchEnd", [], start + 0.105)
  }

  // This is where the timeline is once it has stuck to the top.
  const timelineY = await run(() => document.querySelector(".strip").offsetTop + 15)

  async function tapTimeline() {
    await touch("touchStart", [{ x: 195, y: timelineY }])
    await touch("touchEnd", [])
  }

  await run(() => new Promise(requestAnimationFrame))
  await flick()

  // The finger took the page 400 px at most, so past that it's gliding.
  await run(async () => {
    for (let frame = 0; scrollY < 450 && frame < 300; frame++) await new Promise(requestAnimationFrame)
  })

  assert.ok(await run(() => scrollY) >= 450, "the page didn't glide")
  await tapTimeline()
  assert.equal(await clock(), "17:08:00")

  await sleep(1000)
  await tapTimeline()
  assert.match(await clock(), /^17:(29|30):/)
})
