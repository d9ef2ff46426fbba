// The start of `tug` in site/src/testing/samples.tests.
const tugOfWar = [
  "wax flower E5", "scrape reed D5", "wax bird B3", "scrape fern E5", "wax leaf B7",
  "scrape hook I4", "wax boat E5", "scrape bud A1", "dip", "wax bud H7", "scrape flower B3",
  "wax fern G1", "scrape leaf H7", "wax hook G8", "scrape boat E5", "dip", "scrape bud D7",
]

function stepOf(line) {
  if (line === "dip") return line
  const [tool, motif, [column, row]] = line.split(" ")
  return { press: { tool, motif, turns: 0, spot: (row - 1) * 9 + "ABCDEFGHI".indexOf(column) } }
}

// That game, saved after so many moves of a round. Two friends play, unless `setup` says otherwise.
export function tugAt({ round, movesMade }, setup = {}) {
  const steps = [0, 9, 16][round - 1] + movesMade
  return {
    setup: { pins: "short", computer: null, ...setup },
    steps: tugOfWar.slice(0, steps).map(stepOf),
  }
}
