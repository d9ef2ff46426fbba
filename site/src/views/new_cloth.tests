import test_tabs { BrowserTab, css, open_tab, wait }
import ../testing/samples { draft, plain }
import ../testing/tabs { open_game, prompt, saved }

with test_tabs

test "a new cloth has the opponent, the side and the design that were chosen" {
  tab = open_game(plain.at(:in_round(2, moves_made: 3)))
  tab.click("New cloth")
  expect tab.has_text(css("dialog"), "will be lost")
  for choice in ["Master", "Blend", "Parang"] { tab.click(css("input[aria-label={choice}]")) }
  tab.click("Begin")
  history = saved(tab)
  expect history.steps.is_empty() and history.setup.design == :parang
  expect history.setup.computer == Computer { side: :circle, skill: :master }
  expect prompt(tab) == "Your move"
  expect tab.texts(css(".score h2")) == ["Pure · the master", "Blend · you"]
  tab.click("New cloth")
  expect not tab.has_text(css("dialog"), "will be lost")
}

test "a form that's left half filled changes nothing, and starts afresh" {
  tab = open_game(plain.at(:in_round(2, moves_made: 3)))
  before = saved(tab)
  tab.click("New cloth")
  tab.click("Kawung")
  tab.press("escape")
  expect saved(tab) == before
  tab.click("New cloth")
  expect tab.is_checked("Ceplok") and tab.is_checked("A friend")
}

test "a move that the computer was about to make doesn't land on the new cloth" {
  tab = open_game(plain.against(:diamond).at(:in_round(1, moves_made: 1)))
  wait(1s)
  tab.click("New cloth")
  tab.click("Begin")
  wait(5s)
  expect saved(tab).steps.is_empty()
}

test "each new cloth draws its order of the baths afresh" {
  set_time_limit(120s)
  tab = open_game(plain.at(:start))
  var first_baths = Set<Text>()
  for _ in 0..10 {
    tab.click("New cloth")
    tab.click("Begin")
    shown = tab.texts(css(".baths b"))[..3]
    expect shown == saved(tab).setup.baths.map(dye => Text(dye.label))
    first_baths.add(shown[0])
  }

  expect first_baths.size == 3
}

fn begin_with(tab: BrowserTab, choices: [Str]) {
  tab.click("New cloth")
  for choice in choices { tab.click(css("input[aria-label='{choice}']")) }
  tab.click("Begin")
}

test "a newcomer gets Pure and Blend, and is offered it first" {
  tab = open_tab("/")
  tab.click("To the cloth")
  expect tab.texts(css(".score h2")) == ["Pure · you", "Blend · the apprentice"]
  tab.click("New cloth")
  expect tab.is_checked("Pure and Blend") and tab.is_checked("You") and not tab.is_checked("Draft")
  expect tab.is_checked("Long pins") and not tab.is_checked("Short pins")
}

test "either kind of pins goes with any game, and the next new cloth begins with it" {
  set_time_limit(120s)
  tab = open_game(plain.at(:start))
  for sharing in Sharing.all {
    for opponent in ["A friend", "Apprentice"] {
      for pins in [Pins.short, :long] {
        begin_with(tab, [sharing.label, pins.label, opponent])
        game = saved(tab).game()
        expect game.pins == pins and game.shares.sharing == sharing
        tab.click("New cloth")
        expect tab.is_checked(pins.label) and tab.is_checked(opponent)
        tab.click("Cancel")
      }
    }
  }
}

test "against the computer, either side of either kind can open, and the other picks first" {
  set_time_limit(120s)
  tab = open_game(plain.at(:start))
  games = [
    ("Pure and Blend", "Pure", "You", "Your move"),
    ("Pure and Blend", "Blend", "The computer", "The master's move"),
    ("Draft", "Sun", "You", "The master's pick"),
    ("Draft", "Sun", "The computer", "Your pick"),
    ("Draft", "Moon", "You", "The master's pick"),
    ("Draft", "Moon", "The computer", "Your pick"),
  ]
  for (sharing, side, opener, first) in games {
    begin_with(tab, [sharing, "Master", side, opener])
    expect prompt(tab) == first and tab.texts(css(".score h2")).has("{side} · you")
  }
}

test "between friends the side that's chosen opens, though the computer was to" {
  tab = open_game(plain.at(:start))
  begin_with(tab, ["Draft", "Master", "The computer", "A friend", "Moon"])
  expect prompt(tab) == "Sun to pick" and saved(tab).setup.opener == :diamond
}

test "each question has its words, and your side stays chosen when a friend takes the other" {
  tab = open_game(plain.against(:circle).at(:before_bath(1)))
  tab.click("New cloth")
  tab.click("Draft")
  expect tab.texts(css("legend")) == [
    "The colors",
    "The pins",
    "Play against",
    "Your side",
    "Who opens",
    "The design that's already in wax",
  ]
  expect tab.texts(css(".choice small")) == [
    "One dye against two", "Pick your own three", "Hold until the bath", "For a tug of war",
    "Easygoing", "Careful", "Thinks ahead", "On this screen", "It picks first", "You pick first",
    "Rosette", "Blades", "Palm fruit", "Peaks", "Checks",
  ]
  expect tab.is_checked("Moon")

  tab.click("A friend")
  expect tab.texts(css("legend"))[3..]
    == ["The side that opens", "The design that's already in wax"]
  expect tab.is_checked("Moon")
    and tab.texts(css("[name=side] ~ small")) == ["Moon picks first", "Sun picks first"]
}

test "a new cloth warns of a draft that's under way, and offers another" {
  tab = open_game(draft.at(:after_picks(1)))
  tab.click("New cloth")
  expect tab.has_text(css("dialog"), "will be lost") and tab.is_checked("Draft")
}

fn is_above_footer(tab: BrowserTab, target: Str) -> Bool {
  box = tab.bounding_box(target)
  box.y >= 0.0 and box.y + box.height <= tab.bounding_box(css("dialog footer")).y
}

test "on a small phone Begin, Cancel and the warning stay in sight while the choices scroll" {
  set_time_limit(120s)
  (width, height) = each((320, 568), (568, 320))
  tab = open_game(plain.against(:diamond).at(:in_round(1, moves_made: 2)))
  tab.resize(width, height)
  tab.click("New cloth")
  frame = tab.bounding_box(css("dialog"))
  footer = css("dialog footer > *")
  expect tab.texts(footer) == ["The game that's under way will be lost.", "Cancel", "Begin"]
  places = tab.bounding_boxes(footer)
  expect frame.y + frame.height <= F64(height)
  expect places.all(box => box.y >= frame.y and box.y + box.height <= frame.y + frame.height)

  expect not is_above_footer(tab, "Poleng")
  tab.scroll_by(css(".choices"), 0.0, 2000.0)
  wait(1s)
  expect is_above_footer(tab, "Poleng") and tab.bounding_boxes(footer) == places
}

test "the whole form fits a laptop's screen, and is no wider than a small phone's" {
  tab = open_game(plain.against(:diamond).at(:start))
  tab.resize(1280, 720)
  tab.click("New cloth")
  begin = tab.bounding_box("Begin")
  expect begin.y + begin.height <= 700.0
  expect is_above_footer(tab, css(".choices > :last-child"))
  tab.resize(320, 640)
  expect not tab.overflows_horizontally(css("dialog, .choices, .choice"))
}
