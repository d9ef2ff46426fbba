#!/usr/bin/env node
// A triple click on Undo takes back one move. The other tests of repeated presses are in
// site/src/state/stray_presses.tests, where the browser can't count past two clicks.
import assert from "node:assert/strict"
import { setTimeout as sleep } from "node:timers/promises"
import { withTab } from "./helpers/chromium.mjs"
import { tugAt } from "./helpers/games.mjs"

const undo = ".extras > :first-child"

await withTab(async tab => {
  await tab.open(tugAt({ round: 1, movesMade: 7 }))
  for (const [clicks, movesMade, prompt] of [[3, 6, "Pure to move"], [1, 5, "Blend to move"]]) {
    await tab.click(undo, clicks)
    await sleep(1000)
    assert.deepEqual(await tab.savedSteps(), tugAt({ round: 1, movesMade }).steps)
    assert.equal(await tab.text(".bench h2"), prompt)
  }
})
