import test_tabs { css, open_tab, wait }
import ./playing {
  draw_with, give_up, lay_three_tiles, nine_draws, open_game, read_results, read_vault,
  skip_to_last_form, tap_tiles, tiles_in, trade_buttons, type_row,
}
import ./rules/requirements { Requirement }

with test_tabs

test "a first visit is dealt seven tiles" { expect open_tab("/").count(css(".tile")) == 7 }

test "the form in README.md plays as it says" {
  set_time_limit(120s)
  tab = open_tab("/?deal=3")
  tab.click("Take the dare")
  expect tab.texts(css("hgroup h2, .pot")) == ["Parkly", "10"]
  for (taps, demand, pot) in [
    ("green cat, green goat, yellow bee", "Any goat must be beside a red tile.", "20"),
    ("yellow bee, red E", "Must have more digits than letters.", "40"),
  ] {
    tap_tiles(tab, taps)
    tab.click("One more")
    expect tab.texts(css(".failed .demand, .pot")) == [demand, pot]
  }

  tab.click("Clear")
  tap_tiles(tab, "green cat, yellow bee, green 2")
  tab.click("Bank it")
  expect read_vault(tab) == "Guest 40 40" and tab.is_visible("Next form")
}

test "a real deal can be played to its tenth requirement on a phone, and everything fits" {
  set_time_limit(120s)
  tab = open_tab("/?deal=3")
  tab.resize(360, 700)
  tab.click("Take the dare")
  draw_with(tab, nine_draws)
  tab.click("Clear")

  // Eight of the nine draws were doubles and one was a triple: 10 × 256 × 3.
  type_row(tab, "bge29")
  expect tab.texts(css(".pot")) == ["7,680"] and tab.is_disabled("One more")
  for width in [1280, 1000, 900, 560, 360] {
    tab.resize(width, 700)
    expect not tab.overflows_horizontally(css("html"))
    expect not tab.overflows_horizontally(css(".stakes"))
  }

  tab.click("Bank it")
  for _ in 0..2 {
    tab.click("Next form")
    give_up(tab)
  }

  expect read_results(tab) == "Guest 7,680 0 0 7,680"
  table = tab.bounding_box(css("table"))
  expect table.x + table.width <= 360.0
}

test "a double click on the last Bank it leaves the results showing" {
  set_time_limit(120s)
  tab = open_game()
  tab.set_reduced_motion(true)
  tab.resize(390, each(640, 680, 720, 760))
  skip_to_last_form(tab)
  lay_three_tiles(tab)
  tab.double_click("Bank it")
  expect tab.is_visible("You got away with 10 points!")
}

test "clicking about at random breaks nothing" {
  set_time_limit(120s)
  open_game(players: ["Ada", "Bo"]).run_random_steps(150)
}

// Makes these presses, the last of them perhaps twice, and says how the round then stands.
fn after_pressing(buttons: [Text], width: Int, is_double: Bool) -> Text {
  met_already: List<Requirement> = [:mixed_colors, :measures(:length, :odd)]
  tab = open_game(deck: met_already, browser: "{is_double}")
  tab.set_reduced_motion(true)
  tab.resize(width, 800)
  type_row(tab, "g47")
  for button in buttons[..buttons.size - 1] { tab.click(button) }
  wait(1s)
  last = buttons[buttons.size - 1]
  if is_double { tab.double_click(last) } else { tab.click(last) }
  "{tab.texts(css(".progress, .pot, .stamp, dialog h2")).join(", ")}: {tiles_in(tab, ".password")}"
}

test "a double click on a button does just what a single one does" {
  set_time_limit(120s)
  width = each(1280, 390)
  buttons: List<Text> = each(
    ["One more"],
    ["Bank it"],
    ["Bank it", "Next form"],
    ["Give up", "Keep trying"],
    ["Give up", "Yes, give up"],
    trade_buttons(2, "red A", "a letter"),
    ["Exchange (2 left)", "Keep my tiles"],
    ["How to play", "Got it"],
    ["Vault", "Close"],
    ["New game", "Deal"],
    ["Rename Ada"],
    ["Rename Ada", "Rename"],
    ["Rename Ada", "Cancel"],
  )

  expect after_pressing(buttons, width, is_double: true)
    == after_pressing(buttons, width, is_double: false)
}
