#!/usr/bin/env node
// Plays the same game in two browsers, and restarts the graphics process of one. Its canvases have to
// come back by themselves, and go on showing what the other's do. No page test can force that reset.
import assert from "node:assert/strict"
import { writeFileSync } from "node:fs"
import { setTimeout as sleep } from "node:timers/promises"
import { chromium, openPage } from "./support/chromium.mjs"

const tossAndSkip = [".toss", ".toss"]

// Each scene goes on from the last. Its words are the verdict's first, and then the map's tally.
// Between them they show every picture that the page keeps, both before and after a reset.
const scenes = [
  { clicks: tossAndSkip, words: "Heads, Heads 1, Tails 0, Edge 0" },
  { clicks: ["Wood", ...tossAndSkip], words: "Heads, Heads 1, Tails 0, Edge 0" },
  { clicks: ["Stone", "Call tails", ...tossAndSkip], words: "Tails, Heads 0, Tails 1, Edge 0" },
  { clicks: ["Felt"], words: "Heads 1, Tails 0, Edge 0" },
  { clicks: ["Wood", "Zoom in", "Wild", ".toss"], words: "121 coins, Heads 1, Tails 0, Edge 0" },
]

// These run in the page.

function click(target) {
  const buttons = [...document.querySelectorAll("button")]
  const named = buttons.find(it => (it.ariaLabel ?? it.textContent) === target)
  ;(named ?? document.querySelector(target)).click()
  return new Promise(requestAnimationFrame)
}

function shownWords() {
  const parts = document.querySelectorAll(".verdict strong, .key li")
  return [...parts].map(it => it.textContent).join(", ")
}

// Reading a canvas directly would move it off the GPU, so this reads a copy.
function pixelsOf(id) {
  const canvas = document.getElementById(id)
  const pen = new OffscreenCanvas(160, 160).getContext("2d", { willReadFrequently: true })
  pen.drawImage(canvas, 0, 0, 160, 160)
  return [...pen.getImageData(0, 0, 160, 160).data]
}

function countRestorations() {
  window.restorations = 0
  for (const canvas of document.querySelectorAll("canvas")) {
    canvas.addEventListener("contextrestored", () => window.restorations++, { once: true })
  }
}

// These run here.

async function eventually(check) {
  const deadline = Date.now() + 30_000
  for (;;) {
    try {
      return await check()
    } catch (error) {
      if (Date.now() > deadline) throw error
      await sleep(200)
    }
  }
}

function hasStripes(pixels) {
  const tails = pixels.filter((red, i) => i % 4 === 0 && red === 48 && pixels[i + 2] === 148)
  return tails.length > 100
}

async function expectSame(witness, page, scene, when) {
  assert.equal(await page.run(shownWords), scene.words)
  for (const id of ["stage", "map"]) {
    const [right, shown] = [await witness.run(pixelsOf, id), await page.run(pixelsOf, id)]
    assert.ok(right.at(-1) === 255 && (id === "stage" || hasStripes(right)), `the ${id} isn't drawn`)
    const wrong = shown.filter((value, i) => Math.abs(value - right[i]) > 4).length
    assert.equal(wrong, 0, `${when} the reset that follows ${scene.clicks}, the ${id} is wrong`)
  }
}

if (!chromium) {
  writeFileSync(process.env.SKIP_FILE, "Chromium wasn't found.")
  process.exit(0)
}

const pages = await Promise.all([openPage(process.env.SITE), openPage(process.env.SITE)])
const [witness, page] = pages
try {
  for (const scene of scenes) {
    for (const target of scene.clicks) {
      await Promise.all(pages.map(it => eventually(() => it.run(click, target))))
    }

    // A new patch takes 0.7 s to open, and would draw the map again.
    await sleep(1000)
    await eventually(() => expectSame(witness, page, scene, "before"))
    await page.run(countRestorations)
    await page.restartGraphics()
    await eventually(async () => assert.equal(await page.run(() => window.restorations), 2))
    await eventually(() => expectSame(witness, page, scene, "after"))
  }
} finally {
  await Promise.all(pages.map(it => it.close()))
}
