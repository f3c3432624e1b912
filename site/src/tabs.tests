// Tabs that are out of date. One that was frozen, or kept for the Back button, hasn't heard what
// the others have saved. One that has heard may still have an old form or question open.
import test_tabs { BrowserTab, css, open_tab }
import ./playing {
  bank_opening_pot, call_impossible, give_up, is_trying, open_deal, open_game, open_green_form,
  open_last_try, piece, read_scores, read_vault, rename, sign_up, skip_to_last_form, tap_tiles,
  tiles_in, trade, trade_buttons,
}

with test_tabs

// Gives the tab another browser's save without telling it, as if it had been frozen meanwhile.
fn fall_behind(tab: BrowserTab, other: BrowserTab) {
  tab.store(:unsent, "save", other.stored(:unsent, "save"), is_heard: false)
}

test "whatever is pressed in an old tab, the newer save is left as it is, and then shown" {
  set_time_limit(120s)
  ended: List<Text> = ["Give up", "Yes, give up"]
  finished: List<Text> = ended + ["Next form"] + ended + ["Next form"] + ended
  (earlier, presses): (List<Text>, List<Text>) = each(
    ([], [piece("red A")]),
    ([], ["Clear"]),
    ([], ["Bank it"]),
    ([], ["One more"]),
    ([], ended),
    ([], trade_buttons(2, "red goat", "a digit")),
    ([], ["New game", "Deal"]),
    ([], ["Take the dare"]),
    ([], ["Rename Ada", "Rename"]),
    (ended, ["Next form"]),
    (finished, ["Play again"]),
  )

  tab = open_game()
  tab.visit("/?deal=12")
  tap_tiles(tab, "red goat, blue 4, green 7")
  for button in earlier { tab.click(button) }
  other = open_game(players: ["Bo", "Cy"], browser: "other")
  if earlier.is_empty() { tap_tiles(other, "yellow K") } else { bank_opening_pot(other) }
  fall_behind(tab, other)
  for button in presses { tab.click(button) }
  expect tab.stored(:unsent, "save") == other.stored(:unsent, "save")
  expect read_scores(tab) == read_scores(other)
}

test "an old tab's Clear doesn't put tiles into the password" {
  tab = open_game()
  tap_tiles(tab, "red goat, blue 4, green 7")
  other = open_game(browser: "other")
  tap_tiles(other, "red A")
  fall_behind(tab, other)
  tab.click("Clear")
  expect tiles_in(tab, ".password") == "red A"
}

test "an old tab doesn't announce an exchange that wasn't made" {
  tab = open_game()
  other = open_game(browser: "other")
  tap_tiles(other, "red A")
  fall_behind(tab, other)
  trade(tab, 2, "red goat", "a digit")
  expect tab.is_visible("Exchange (2 left)") and not tab.has_text(css("body"), "You traded")
}

test "a tab that's out of date can't risk a pot that it hasn't shown" {
  tab = open_game()
  tap_tiles(tab, "red goat, blue 4, green 7")
  other = open_game(browser: "other")
  tap_tiles(other, "red goat, red A, blue 4")
  other.click("One more")
  tap_tiles(other, "yellow K")
  fall_behind(tab, other)
  tab.click("One more")
  tab.reload()
  expect tab.texts(css(".pot")) == ["20"]
}

test "a tab that hasn't heard of another's banking neither erases it nor banks it again" {
  button = each("Bank it", "One more")
  tab = open_game()
  tap_tiles(tab, "red goat, blue 4, green 7")
  other = open_game(browser: "other")
  bank_opening_pot(other)
  fall_behind(tab, other)
  tab.click(button)
  tab.reload()
  expect read_vault(tab) == "Ada 10 10"
}

test "a tab that hasn't heard of another's banking can deal again without erasing it" {
  set_time_limit(120s)
  buttons: List<Text> = each(["Next form"], ["Take the dare"], ["New game", "Deal"])
  tab = open_game()
  tab.visit("/?deal=12")
  give_up(tab)
  other = open_game(players: ["Bo"], browser: "other")
  bank_opening_pot(other)
  fall_behind(tab, other)
  for button in buttons { tab.click(button) }
  tab.click(buttons[buttons.size - 1])  // The first press only brought the tab up to date.
  tab.reload()
  expect tab.is_visible("Give up")
  expect read_vault(tab) == "Bo 10 10"
}

test "an old tab's Play again doesn't wipe the scores of a game that has begun since" {
  tab = open_game()
  skip_to_last_form(tab)
  give_up(tab)
  other = open_game(players: ["Bo", "Cy"], browser: "other")
  bank_opening_pot(other)
  fall_behind(tab, other)
  tab.click("Play again")
  expect read_scores(tab) == "Bo 10, Cy 0"
}

test "an old tab's New game doesn't give a known player a second account" {
  tab = open_game()
  other = open_game(players: ["Bo"], browser: "other")
  bank_opening_pot(other)
  fall_behind(tab, other)
  sign_up(tab, ["bo"])
  expect tab.is_visible("Another tab had moved on, so nothing was changed.")
  tab.click("Deal")
  expect read_scores(tab) == "Bo 0"
}

test "the same call in a tab that missed it pays nothing more" {
  set_time_limit(120s)
  (tab, other) = (open_last_try(), open_last_try(browser: "other"))
  call_impossible(other)
  fall_behind(tab, other)
  call_impossible(tab)
  expect tab.is_visible("Another tab had moved on, so nothing was changed.")
  expect read_scores(tab) == "Ann 0, Bo 4, Cy 4" and read_vault(tab) == "Bo 4 4 Cy 4 4"
}

test "a call in a tab that missed Bo's doesn't use up Cy's try" {
  set_time_limit(120s)
  tab = open_green_form()
  give_up(tab)
  fall_behind(tab, open_last_try(browser: "other"))
  call_impossible(tab)
  expect is_trying(tab, "Cy") and tiles_in(tab, ".password") == "green K"
}

test "a tab that missed a rename doesn't bring the old name back to the vault" {
  set_time_limit(120s)
  (tab, other) = (open_deal(3, players: ["Ann"]), open_deal(3, players: ["Ann"], browser: "other"))
  for each_tab in [tab, other] { tap_tiles(each_tab, "green cat, green goat, yellow bee") }
  rename(other, "Ann", "Annie")
  fall_behind(tab, other)
  tab.click("Bank it")
  expect read_scores(tab) == "Annie 0" and read_vault(tab) == ""
  tab.click("Bank it")
  expect read_vault(tab) == "Annie 10 10"
}

test "a form that's left open never renames whoever another tab has put in that seat" {
  set_time_limit(120s)
  players: List<Text> = each(["Ann", "Cy"], ["Bo", "Ann"], ["Ann"])
  tab = open_deal(3, players: ["Ann", "Bo"])
  tab.click("Rename Bo")
  tab.type("New name", "Bob")
  other = open_deal(3, players: players)
  saved = other.stored(:unsent, "save")
  tab.click("Rename")
  expect tab.is_visible("Another tab has changed who's playing, so nobody was renamed.")
  expect tab.stored(:unsent, "save") == saved
}

test "two tabs can't give two players one name, and points banked meanwhile are moved too" {
  set_time_limit(120s)
  tab = open_deal(3, players: ["Ann", "Bo"])
  other = open_tab("/")
  tab.click("Rename Ann")
  tab.type("New name", "Cy")
  rename(other, "Bo", "cy")
  bank_opening_pot(other)
  tab.click("Rename")
  expect tab.is_visible("Sorry, the username “Cy” is already taken.")
  tab.type("New name", "Annie")
  tab.click("Rename")
  expect read_scores(other) == "Annie 10, cy 0" and read_vault(other) == "Annie 10 10"
}

test "a question left open in one tab can't give up the next round" {
  tab = open_game()
  tab.click("Give up")
  other = open_tab("/")
  give_up(other)
  other.click("Next form")
  tab.click("Yes, give up")
  expect tab.is_visible("Form 2 of 3") and tab.is_visible("Give up")
}
