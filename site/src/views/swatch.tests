import test_tabs { BrowserTab, css }
import ../rules/colors { Side }
import ../testing/gestures { point_at }
import ../testing/samples { draft, one_of_each, plain }
import ../testing/tabs { open_game }

with test_tabs

// The color whose ground and pattern a swatch has, if it has both and the pattern is drawn on top.
fn color_of(tab: BrowserTab, swatch: Str) -> Color? {
  lines = css("{swatch} > rect + path:last-child")
  width = try (try tab.attribute(lines, "stroke-width")).to_float()
  if not tab.is_visible(lines) or tab.attribute(lines, "fill") != "none" { return none }
  Color.all.first_where(color => {
    look = look_of(color)
    tab.attribute(css("{swatch} > rect"), "fill") == look.ground
      and tab.attribute(lines, "d") == look.pattern.path
      and tab.attribute(lines, "stroke") == look.ink
      and look.pattern.line_width <= width <= 2.0 * look.pattern.line_width
  })
}

// The names of the colors that are shown, one in each of these rows.
pub fn shown_in(tab: BrowserTab, rows: Str) -> List<Text> {
  List.filled_by(tab.count(css(rows)), row => {
    Text(color_of(tab, "{rows}:nth-child({row + 1}) .swatch")?.label else "no color")
  })
}

test "each swatch beside the cloth has the ground and the pattern of the color that's named" {
  tab = open_game(plain.at(:start_of_round(2)))
  expect shown_in(tab, ".score.circle li") == ["Yellow", "Red", "Blue"]
  expect shown_in(tab, ".score.diamond li") == ["Orange", "Green", "Purple"]
  expect shown_in(tab, ".reach li") == tab.texts(css(".reach li .sr-only"))
  expect color_of(tab, ".patch header .swatch") == :cream

  // That's all of them.
  expect tab.count(css(".swatch")) == 3 + 3 + 8 + 1
}

test "a patch's card has the swatch of the color that the patch is now" {
  tab = open_game(plain.at(:start_of_round(2)))
  point_at(tab, "E2")
  expect color_of(tab, ".patch header .swatch") == :yellow
  boiled = open_game(plain.at(:boiled))
  for i, name in one_of_each {
    point_at(boiled, name)
    expect color_of(boiled, ".patch header .swatch") == Color.all[i]
  }
}

test "the choice of a side shows the swatches of its targets" {
  tab = open_game(plain.at(:start))
  tab.click("New cloth")
  for side in Side.all {
    for i, color in side.fixed_targets {
      expect color_of(tab, "[aria-label={side.fixed_name}] ~ .targets .swatch:nth-child({i + 1})")
        == color
    }
  }
}

test "each color on offer, and each that's been picked, has its own swatch" {
  tab = open_game(draft.at(:after_picks(3)))
  expect shown_in(tab, ".offer") == tab.texts(css(".offer b"))
  expect shown_in(tab, ".score.circle li:not(.vacant)") == ["Yellow", "Orange"]
}
