import ./helpers { fixed }

test "dyes mix as paints do" {
  expect Color.yellow.dyed(:madder) == :orange
  expect Color.yellow.dyed(:indigo) == :green
  expect Color.blue.dyed(:madder) == :purple
  expect Color.purple.dyed(:turmeric) == :black
  expect Color.red.dyed(:madder) == :red
}

test "cream and black belong to nobody" {
  expect Color.all.filter(color => fixed.owner(color) is none) == [:cream, :black]
  expect fixed.owner(:red) == :circle and fixed.owner(:green) == :diamond
}
