fn covered(motif: Motif, turns: Turns, spot: Spot) -> Text {
  motif.footprint(turns, spot).sorted().map(grid.name_of).join(" ")
}

test "each stamp covers the patches of its own shape" {
  expect Motif.all.map(motif => "{motif.name}: {covered(motif, 0, 40)}") == [
    "flower: E4 D5 E5 F5 E6",
    "leaf: E4 F4 E5 F5 E6",
    "boat: D4 F4 D5 E5 F5",
    "wave: D4 D5 E5 E6 F6",
    "bud: E5 F5 E6 F6",
    "fern: D5 E5 F5 E6",
    "hook: E4 E5 E6 F6",
    "reed: D5 E5 F5 G5",
    "bird: E4 E5 F5",
  ]
}

test "a stamp turns clockwise about the part that's held" {
  expect covered(:hook, 0, 40) == "E4 E5 E6 F6"
  expect covered(:hook, 1, 40) == "D5 E5 F5 D6"
  expect covered(:hook, 2, 40) == "D4 E4 E5 E6"
  expect covered(:hook, 3, 40) == "F4 D5 E5 F5"
}

test "a stamp that hangs over an edge doesn't wrap round to the other" {
  expect covered(:flower, 0, 0) == "A1 B1 A2"
  expect covered(:reed, 0, 17) == "H2 I2"
}

test "every stamp is small, and covers the patch that it's held over" (
  motif: Motif,
  turns: Turns,
  spot: Spot,
) {
  expect 3 <= motif.offsets(turns).size <= 5
  expect motif.footprint(turns, spot).count(under => under == spot) == 1
}
