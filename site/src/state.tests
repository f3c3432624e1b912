// A tab that was frozen, or kept for the Back button, hasn't heard what the others have saved.
import test_tabs { css, open_tab, wait }
import ./playing {
  bank_opening_pot, fall_behind, give_up, open_game, piece, read_scores, sign_up, skip_to_last_form,
  tap_tiles, tiles_in, trade, trade_buttons,
}

with test_tabs

test "an old tab's Play again doesn't wipe the scores of a game that has begun since" {
  tab = open_game()
  skip_to_last_form(tab)
  give_up(tab)
  other = open_game(players: ["Bo", "Cy"], browser: "other")
  bank_opening_pot(other)
  fall_behind(tab, other)
  tab.click("Play again")
  expect read_scores(tab) == "Bo 10, Cy 0"
}

test "an old tab's New game doesn't give a known player a second account" {
  tab = open_game()
  other = open_game(players: ["Bo"], browser: "other")
  bank_opening_pot(other)
  fall_behind(tab, other)
  sign_up(tab, ["bo"])
  expect tab.is_visible("Another tab had moved on, so nothing was changed.")
  tab.click("Deal")
  expect read_scores(tab) == "Bo 0"
}

test "an old tab's Clear doesn't put tiles into the password" {
  tab = open_game()
  tap_tiles(tab, "red goat, blue 4, green 7")
  other = open_game(browser: "other")
  tap_tiles(other, "red A")
  fall_behind(tab, other)
  tab.click("Clear")
  expect tiles_in(tab, ".password") == "red A"
}

test "an old tab doesn't announce an exchange that wasn't made" {
  tab = open_game()
  other = open_game(browser: "other")
  tap_tiles(other, "red A")
  fall_behind(tab, other)
  trade(tab, 2, "red goat", "a digit")
  expect tab.is_visible("Exchange (2 left)") and not tab.has_text(css("body"), "You traded")
}

test "whatever is pressed in an old tab, the newer save is left as it is, and then shown" {
  set_time_limit(120s)
  ended: List<Text> = ["Give up", "Yes, give up"]
  finished: List<Text> = ended + ["Next form"] + ended + ["Next form"] + ended
  (earlier, presses): (List<Text>, List<Text>) = each(
    ([], [piece("red A")]),
    ([], ["Clear"]),
    ([], ["Bank it"]),
    ([], ["One more"]),
    ([], ended),
    ([], trade_buttons(2, "red goat", "a digit")),
    ([], ["New game", "Deal"]),
    ([], ["Take the dare"]),
    ([], ["Rename Ada", "Rename"]),
    (ended, ["Next form"]),
    (finished, ["Play again"]),
  )

  tab = open_game()
  tab.visit("/?deal=12")
  tap_tiles(tab, "red goat, blue 4, green 7")
  for button in earlier { tab.click(button) }
  other = open_game(players: ["Bo", "Cy"], browser: "other")
  if earlier.is_empty() { tap_tiles(other, "yellow K") } else { bank_opening_pot(other) }
  fall_behind(tab, other)
  for button in presses { tab.click(button) }
  expect tab.stored(:unsent, "save") == other.stored(:unsent, "save")
  expect read_scores(tab) == read_scores(other)
}

test "whenever storage fills, and for however long, it holds what's on show soon after there's room" {
  set_time_limit(120s)
  (fills_at, outage) = (each(0, 3, 4, 5), each(0s, 10m))
  first_tile = css(".rack li:first-child .piece")
  presses = [first_tile, first_tile, first_tile, "Bank it", "Next form", first_tile]
  tab = open_game()
  tab.set_frame_rate(1)
  for i, button in presses {
    if i == fills_at { tab.set_storage_full(true) }
    tab.click(button)
  }

  wait(outage)
  tab.set_storage_full(false)
  wait(5s)
  expect open_tab("/").screen() == tab.screen()
}

test "trying to save again neither nags nor overwrites what another tab has saved meanwhile" {
  tab = open_game()
  other = open_tab("/")
  tab.set_storage_full(true)
  tap_tiles(tab, "red goat")
  expect tab.has_text(css("body"), "couldn't be saved")
  tab.click("Dismiss")
  wait(10s)
  expect not tab.has_text(css("body"), "couldn't be saved")
  tab.set_storage_full(false)
  bank_opening_pot(other)
  saved = other.stored(:unsent, "save")
  wait(10s)
  expect other.stored(:unsent, "save") == saved
}
