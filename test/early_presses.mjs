#!/usr/bin/env node
// A click or key that's made before the last one's result is on the screen does nothing.
import { deepEqual } from "node:assert/strict"
import { sleep, withTab } from "./support/chromium.mjs"

// Six actors play twelve parts, two at a time, in sixty optional scenes. Ann is out.
const sketches = {
  play: {
    title: "The Sketches",
    actors: ["Ann", "Bob", "Cy", "Di", "Ed", "Flo"].map((name, at) => [1 + at, name]),
    roles: Array.from({ length: 12 }, (_, at) => [
      11 + at, { name: `Part ${1 + at}`, usual_actor: 1 + at % 6, change: 60 },
    ]),
    scenes: Array.from({ length: 60 }, (_, at) => ({
      id: 31 + at, title: `Sketch ${1 + at}`, length: 180, is_optional: true, needs: [],
      entrances: [0, 1].map(second => ({ role: 11 + at % 6 * 2 + second, on: 0, off: 180 })),
    })),
    next_id: 91,
  },
  answers: { out: [1] },
}

async function test(title, steps) {
  await steps().catch(error => {
    console.log(`failed: ${title}\n${error.message}`)
    process.exitCode = 1
  })
}

// Holds up the frame that shows the next change for a second, however fast this machine is.
const slowTheNextFrame = tab => tab.run(() => {
  const once = (Observer, work) => new Observer((_, observer) => { observer.disconnect(); work() })
  const stall = () => { for (const end = performance.now() + 1000; performance.now() < end;); }
  once(MutationObserver, () => once(ResizeObserver, stall).observe(document.body))
    .observe(document.body, { subtree: true, childList: true })
})

await withTab(async tab => {
  for (const presses of [["click", "click"], ["y", "y"], ["y", "n"]]) {
    await test(`in the Sketches, ${presses.join(" and then ")} is one answer`, async () => {
      await tab.open(sketches)
      const yes = await tab.find("Yes, all of it")
      const make = (it, at) => it === "click" ? tab.click(yes, at) : tab.press(it, at)
      await slowTheNextFrame(tab)
      const start = Date.now()
      await Promise.all([make(presses[0], start), sleep(600).then(() => make(presses[1], start + 600))])
      await tab.shown()
      deepEqual(await tab.texts(".answers li"), ["Ed knows Part 1"])
      deepEqual(await tab.texts("#now"), ["Does Cy know the part of Part 7?"])

      await tab.press("y")
      await tab.shown()
      deepEqual(await tab.texts(".answers li"), ["Ed knows Part 1", "Cy knows Part 7"])
    })
  }
})
