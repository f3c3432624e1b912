import test_tabs { BrowserTab, css }
import ../playing { open_deal, open_game, tap_tiles, trade }

with test_tabs

fn ask_and_keep_trying(tab: BrowserTab) -> List<Text> {
  tab.click("Give up")
  warning = tab.texts(css("dialog p"))
  tab.click("Keep trying")
  warning
}

test "the question says how many exchanges are left" {
  set_time_limit(120s)
  safe = "Points that you've banked are safe."
  tab = open_deal(3, players: ["Ann"])
  expect ask_and_keep_trying(tab) == ["You still have 2 exchanges. {safe}"]
  trade(tab, 2, "green cat", "a letter")
  expect ask_and_keep_trying(tab) == ["You still have 1 exchange. {safe}"]
  trade(tab, 1, "red E", "a letter")
  expect ask_and_keep_trying(tab) == ["You'll find out whether your tiles had an answer. {safe}"]
}

test "someone who could bank is warned, and can keep trying" {
  tab = open_game()
  tap_tiles(tab, "red A, red goat, blue 4")
  tab.click("Give up")
  expect tab.has_text(css("dialog"), "you could bank the pot instead")
  tab.click("Keep trying")
  expect tab.is_enabled("Bank it")
}
