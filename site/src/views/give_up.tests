import test_tabs { BrowserTab, css }
import ../playing {
  give_up, open_deal, open_game, open_green_form, piece, tap_tiles, tiles_in, trade,
}

with test_tabs

test "giving up shows a row that works, and the list is checked against that row" {
  tab = open_game()
  tap_tiles(tab, "red A, red goat, blue 4")
  tab.click("One more")
  give_up(tab)
  expect tab.is_visible("This would have worked")
  expect tiles_in(tab, ".solution") == "red A, red goat, green 7"
  expect tab.texts(css(".tally")) == ["2 of 2 met"]
  expect tab.has_text(css(".outcome"), "The pot of 20 is gone")
}

test "a hand with no answer is declared impossible" {
  tab = open_game(deck: [:measures(:legs, :at_least(7))])
  tap_tiles(tab, "red A, red goat, blue 4")
  tab.click("One more")
  give_up(tab)
  expect tab.is_visible("That hand was impossible")
  expect tab.has_text(css(".outcome"), "all 13,700 arrangements")
  expect tab.count(css(".outcome .tile")) == 7 and tab.count(css(".solution")) == 0
}

test "an exchange is called the only hope just when one was left" {
  set_time_limit(120s)
  has_traded = each(false, true)
  tab = open_green_form(players: ["Ann"])
  if has_traded {
    trade(tab, 2, "red 5", "a digit")
    trade(tab, 1, "yellow duck", "a digit")
    expect tab.count(piece("yellow 6")) == 1 and tab.count(piece("blue 9")) == 1
  }

  give_up(tab)
  expect tab.is_visible("That hand was impossible")
  expect tab.has_text(css(".outcome"), "An exchange was your only hope.") == not has_traded
}

fn ask_and_keep_trying(tab: BrowserTab) -> List<Text> {
  tab.click("Give up")
  warning = tab.texts(css("dialog p"))
  tab.click("Keep trying")
  warning
}

test "the question says how many exchanges are left" {
  set_time_limit(120s)
  safe = "Points that you've banked are safe."
  tab = open_deal(3, players: ["Ann"])
  expect ask_and_keep_trying(tab) == ["You still have 2 exchanges. {safe}"]
  trade(tab, 2, "green cat", "a letter")
  expect ask_and_keep_trying(tab) == ["You still have 1 exchange. {safe}"]
  trade(tab, 1, "red E", "a letter")
  expect ask_and_keep_trying(tab) == ["You'll find out whether your tiles had an answer. {safe}"]
}

test "someone who could bank is warned, and can keep trying" {
  tab = open_game()
  tap_tiles(tab, "red A, red goat, blue 4")
  tab.click("Give up")
  expect tab.has_text(css("dialog"), "you could bank the pot instead")
  tab.click("Keep trying")
  expect tab.is_enabled("Bank it")
}
