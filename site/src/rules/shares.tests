import ./helpers { drafted, moon, sun }

test "the other side picks one, the opener two and the other two, and the opener gets the last" {
  opener = each(Side.all)
  var shares = Shares(:drafted, opener), turns = List<Side?>()
  for color in [Color.purple, :yellow, :orange, :red, :blue] {
    expect shares.owner(:green) is none
    turns.push(shares.side_to_pick())
    shares.pick(color)
  }

  other = opener.other()
  expect turns == [some(other), some(opener), some(opener), some(other), some(other)]
  expect shares.side_to_pick() is none and shares.on_offer().is_empty()
  expect shares.targets(opener) == [:yellow, :orange, :green]
  expect shares.targets(other) == [:red, :blue, :purple]
}

test "a color is on offer until it's picked, and cream and black never are" {
  expect drafted([]).on_offer() == [:yellow, :red, :blue, :orange, :green, :purple]
  begun = drafted([:purple, :yellow])
  expect begun.on_offer() == [:red, :blue, :orange, :green]
  expect begun.targets(sun) == [:yellow] and begun.targets(moon) == [:purple]
}

test "Pure and Blend have their colors from the start, whichever opens" {
  shares = Shares(:fixed, each(Side.all))
  expect shares.side_to_pick() is none and shares.on_offer().is_empty()
  expect shares.targets(:circle) == [:yellow, :red, :blue]
  expect shares.targets(:diamond) == [:orange, :green, :purple]
}
