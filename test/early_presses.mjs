#!/usr/bin/env node
// A click or key that's made before the last one's result is on the screen does nothing.
import { deepEqual, ok } from "node:assert/strict"
import { sleep, withTab } from "./support/chromium.mjs"

// Six actors play twelve parts, two at a time, in sixty optional scenes. Ann is out.
const sketches = {
  play: {
    title: "The Sketches",
    actors: ["Ann", "Bob", "Cy", "Di", "Ed", "Flo"].map((name, at) => [1 + at, name]),
    roles: Array.from({ length: 12 }, (_, at) => [
      11 + at, { name: `Part ${1 + at}`, usual_actor: 1 + at % 6, change: 60 },
    ]),
    scenes: Array.from({ length: 60 }, (_, at) => ({
      id: 31 + at, title: `Sketch ${1 + at}`, length: 180, is_optional: true, needs: [],
      entrances: [0, 1].map(second => ({ role: 11 + at % 6 * 2 + second, on: 0, off: 180 })),
    })),
    next_id: 91,
  },
  answers: { out: [1] },
}

async function test(title, steps) {
  await steps().catch(error => {
    console.log(`failed: ${title}\n${error.message}`)
    process.exitCode = 1
  })
}

// Holds up the frame that shows the next change for two seconds, however fast this machine is.
const slowTheNextFrame = tab => tab.run(() => {
  const once = (Observer, work) => new Observer((_, observer) => { observer.disconnect(); work() })
  const stall = () => { for (const end = performance.now() + 2000; performance.now() < end;); }
  once(MutationObserver, () => once(ResizeObserver, stall).observe(document.body))
    .observe(document.body, { subtree: true, childList: true })
})

// Each has the steps that lead up to it in the sample, whose last brings a new screen, and then the
// presses to try on that screen.
const questions = ["y", "n", "Yes, all of it", "No", "No, but could read it", "No, nor anyone else"]
const screens = [
  [["Tom is out"], ["y", "Tom is back", "Start a new night"]],
  [["Tom is out", "y"], [...questions, "Take back: Wen knows Sergeant Doyle", "Forget it all"]],
  [["Tom is out", "y", "y"], ["Settle for that", "Undo", "ctrl+z"]],
  [["Tom is out", "y", "y", "y"], ["Cut The Billabong tonight"]],
  [["Tom is out", "y", "y", "y", "Cut The Billabong tonight"], ["Put The Billabong back"]],
  [["Tom is out", "y", "Settle for that"], ["Keep asking", "Try to keep The Billabong"]],
  [["Tom is out", "y", "Undo"], ["y", "Redo"]],
  [["Tom is out", "The play", "Tonight"], ["y"]],
  [["Tom is out", "another tab answers"], ["y", "Yes, all of it"]],
]

const stored = tab => tab.run(() => localStorage.getItem("prompt-book"))

// It does so in a frame, whose writes the page hears as another tab's.
const answerElsewhere = tab => tab.run(() => new Promise(heard => {
  const book = JSON.parse(localStorage.getItem("prompt-book"))
  const id = (entries, name) => entries.find(([, it]) => (it.name ?? it) === name)[0]
  const cover = { actor: id(book.play.actors, "Wen"), role: id(book.play.roles, "Sergeant Doyle") }
  book.answers.knows.push([cover, "nothing"])
  addEventListener("storage", () => heard(), { once: true })
  document.head.appendChild(document.createElement("iframe"))
    .contentWindow.localStorage.setItem("prompt-book", JSON.stringify(book))
}))

async function take(tab, step, at) {
  if (step === "another tab answers") await answerElsewhere(tab)
  else if (/^(ctrl\+)?.$/.test(step)) await tab.press(step, at)
  else await tab.click(await tab.find(step), at)
  await tab.shown()
}

await withTab(async tab => {
  for (const presses of [["click", "click"], ["y", "y"], ["y", "n"], ["tap", "tap", "tap", "tap"]]) {
    await test(`in the Sketches, ${presses.join(" and then ")} is one answer`, async () => {
      await tab.open(sketches)
      const yes = await tab.find("Yes, all of it")
      const make = (it, at) => it.length > 1 ? tab[it](yes, at) : tab.press(it, at)
      await slowTheNextFrame(tab)
      const start = Date.now()
      await Promise.all(presses.map((it, at) => sleep(600 * at).then(() => make(it, start + 600 * at))))
      await sleep(500)  // A tap's click comes some time after the tap.
      await tab.shown()
      deepEqual(await tab.texts(".answers li"), ["Ed knows Part 1"])
      deepEqual(await tab.texts("#now"), ["Does Cy know the part of Part 7?"])

      await tab.press("y")
      await tab.shown()
      deepEqual(await tab.texts(".answers li"), ["Ed knows Part 1", "Cy knows Part 7"])
    })
  }

  for (const [steps, presses] of screens) {
    for (const press of presses) {
      await test(`after ${steps.join(", ")}, "${press}" counts only once that's showing`, async () => {
        await tab.open()
        for (const step of steps.slice(0, -1)) await take(tab, step)
        const early = Date.now()
        await take(tab, steps.at(-1))

        const before = await stored(tab)
        await take(tab, press, early)
        ok(await stored(tab) === before, "it counted too soon")
        await sleep(500)  // Any sooner, it could be half of a double click.
        await take(tab, press)
        ok(await stored(tab) !== before, "it never counted")
      })
    }
  }

  await test("a click that began too soon doesn't count by being held", async () => {
    await tab.open()
    await take(tab, "Tom is out")
    const early = Date.now()
    await take(tab, "y")
    const no = await tab.find("No")
    await tab.click(no, early, ["mousePressed"])
    await tab.click(no, Date.now(), ["mouseReleased"])
    await tab.shown()
    deepEqual(await tab.texts(".answers li"), ["Wen knows Sergeant Doyle"])
  })
})
