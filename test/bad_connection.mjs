#!/usr/bin/env node
// The computer and Hint think in a worker, whose script is fetched after the page has loaded.
import assert from "node:assert/strict"
import { setTimeout as sleep } from "node:timers/promises"
import { serveFile, withTab } from "./helpers/chromium.mjs"
import { tugAt } from "./helpers/games.mjs"

const hint = ".extras > :nth-child(2)"

const beforeFourthMove = tugAt({ round: 1, movesMade: 3 })

// The server leaves each request unanswered until the steps are over, and then answers them all.
async function whileStalled(tab, steps) {
  const held = []
  tab.answer = (request, response) => held.push([request, response])
  await steps()
  assert(held.some(([request]) => request.url.endsWith(".js")), "no script was held up")
  tab.answer = serveFile
  for (const [request, response] of held) serveFile(request, response)
  await sleep(2000)
}

async function apprenticeReplies(tab) {
  await tab.open({})
  await whileStalled(tab, async () => {
    await tab.click("#marks")
    await tab.within(10, "the apprentice moves", async () => (await tab.savedSteps()).length > 1)
  })

  const news = "Last move: the apprentice scraped 5 patches with the boat at H5."
  assert.equal(await tab.text(".caption"), news)
  assert.equal(await tab.text(".bench h2"), "Your move")
  assert.equal((await tab.savedSteps()).length, 2)
}

async function hintAnswers(tab) {
  await tab.open(beforeFourthMove)
  await whileStalled(tab, async () => {
    await tab.click(hint)
    await tab.within(10, "a hint is lined up", () => tab.text(".confirm"))
  })

  assert.equal(await tab.text(".confirm"), "Scrape at E7")
  assert.equal(await tab.text(".stamps [aria-pressed=true]"), "Boat")
  assert.deepEqual(await tab.savedSteps(), beforeFourthMove.steps)
}

const script = { "content-type": "text/javascript" }

const faults = {
  "never answers": () => {},
  "stops halfway": (_, response) => response.writeHead(200, script).write("// The start"),
  "hangs up": request => request.socket.destroy(),
  "has no such file": (_, response) => response.writeHead(404).end(),
  "sends an empty script": (_, response) => response.writeHead(200, script).end(),
  "sends a sign-in page": (_, response) => response.writeHead(200, script).end("<h1>Wi-Fi</h1>"),
}

// The fourth move, as it's made by the computer at this level, or by following Hint.
async function moveOf(tab, thinker, fault) {
  const isHint = thinker === "Hint"
  tab.answer = serveFile
  const computer = { side: "blend", skill: thinker }
  await tab.open(isHint ? beforeFourthMove : tugAt({ round: 1, movesMade: 2 }, { computer }))
  if (fault) tab.answer = faults[fault]
  const what = `${thinker} answers when the server ${fault ?? "works"}`
  await tab.click(isHint ? hint : "#marks")
  if (isHint) {
    await tab.within(10, what, () => tab.text(".confirm"))
    await tab.click(".confirm")
  }

  await tab.within(10, what, async () => (await tab.savedSteps()).length > 3)
  return (await tab.savedSteps()).slice(3)
}

// Hint is the quickest, so it meets every fault.
async function noFaultChangesAMove(tab) {
  for (const thinker of ["apprentice", "artisan", "master", "Hint"]) {
    const usual = await moveOf(tab, thinker)
    for (const fault of thinker === "Hint" ? Object.keys(faults) : ["never answers"]) {
      assert.deepEqual([thinker, fault, await moveOf(tab, thinker, fault)], [thinker, fault, usual])
    }
  }
}

await withTab(async tab => {
  await apprenticeReplies(tab)
  await hintAnswers(tab)
  await noFaultChangesAMove(tab)
})
