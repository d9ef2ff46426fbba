import test_tabs { css, wait }
import ../players { against, open_game, prompt, saved }

with test_tabs

test "a new cloth has the opponent, the side and the design that were chosen" {
  tab = open_game(12)
  tab.click("New cloth")
  expect tab.has_text(css("dialog"), "will be lost")
  for choice in ["Master", "Blend", "Parang"] { tab.click(css("input[aria-label={choice}]")) }
  tab.click("Begin")
  history = saved(tab)
  expect history.steps.is_empty() and history.setup.design == :parang
  expect history.setup.computer == Computer { side: :pure, skill: :master }
  expect prompt(tab) == "Your move"
  expect tab.texts(css(".score h2")) == ["Pure · the master", "Blend · you"]
  tab.click("New cloth")
  expect not tab.has_text(css("dialog"), "will be lost")
}

test "a form that's left half filled changes nothing, and starts afresh" {
  tab = open_game(12)
  before = saved(tab)
  tab.click("New cloth")
  tab.click("Kawung")
  tab.press("escape")
  expect saved(tab) == before
  tab.click("New cloth")
  expect tab.is_checked("Ceplok") and tab.is_checked("A friend")
}

test "a move that the computer was about to make doesn't land on the new cloth" {
  tab = open_game(1, setup: against(:blend))
  wait(1s)
  tab.click("New cloth")
  tab.click("Begin")
  wait(5s)
  expect saved(tab).steps.is_empty()
}

test "the result names the winner, and in a rematch the other side opens" {
  tab = open_game(22, setup: against(:blend))
  expect prompt(tab) == "The apprentice wins, 9 to 8"
  tab.click("Play again")
  expect prompt(tab) == "The apprentice's move" and saved(tab).setup.design == :parang
}

test "each new cloth draws its order of the baths afresh" {
  set_time_limit(120s)
  tab = open_game(0)
  var first_baths = Set<Text>()
  for _ in 0..10 {
    tab.click("New cloth")
    tab.click("Begin")
    shown = tab.texts(css(".baths b"))[..3]
    expect shown == saved(tab).setup.baths.map(dye => Text(dye.label))
    first_baths.add(shown[0])
  }

  expect first_baths.size == 3
}
