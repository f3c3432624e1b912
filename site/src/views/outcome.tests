import test_tabs { css }
import ../playing { give_up, open_game, open_green_form, piece, tap_tiles, tiles_in, trade }

with test_tabs

test "banking shows the row and what would have come next, and leads to a fresh form" {
  tab = open_game()
  tap_tiles(tab, "red A, red goat, blue 4")
  tab.click("Bank it")
  expect tab.is_visible("10 points banked")
  expect tiles_in(tab, ".banked-row") == "red A, red goat, blue 4"
  expect tab.has_text(
    css(".what-if"),
    "“No goat beside an even digit.” These seven tiles could have",
  )
  tab.click("Next form")
  expect tab.is_visible("Form 2 of 3") and tiles_in(tab, ".password") == ""
}

test "banking just before an impossible requirement is a dodge" {
  tab = open_game(deck: [:measures(:legs, :at_least(7))])
  tap_tiles(tab, "red A, red goat, blue 4")
  tab.click("Bank it")
  expect tab.has_text(css(".what-if"), "couldn't have done it")
}

test "a form that has run out of requirements can only be banked" {
  tab = open_game(deck: [])
  tap_tiles(tab, "red A, red goat, blue 4")
  expect tab.is_disabled("One more")
  tab.click("Bank it")
  expect tab.has_text(css(".what-if"), "You met every requirement")
}

test "what would have come next is judged together with the requirements before it" {
  tab = open_game(deck: [:placed(:first, :vowel), :placed(:last, :vowel)])
  tap_tiles(tab, "red goat, blue 4, green 7")
  tab.click("One more")
  tab.click("Clear")
  tap_tiles(tab, "red A, red goat, blue 4")
  tab.click("Bank it")
  expect tab.has_text(css(".what-if"), "couldn't have done it")
}

test "giving up shows a row that works, and the list is checked against that row" {
  tab = open_game()
  tap_tiles(tab, "red A, red goat, blue 4")
  tab.click("One more")
  give_up(tab)
  expect tab.is_visible("This would have worked")
  expect tiles_in(tab, ".solution") == "red A, red goat, green 7"
  expect tab.texts(css(".tally")) == ["2 of 2 met"]
  expect tab.has_text(css(".outcome"), "The pot of 20 is gone")
}

test "a hand with no answer is declared impossible" {
  tab = open_game(deck: [:measures(:legs, :at_least(7))])
  tap_tiles(tab, "red A, red goat, blue 4")
  tab.click("One more")
  give_up(tab)
  expect tab.is_visible("That hand was impossible")
  expect tab.has_text(css(".outcome"), "all 13,700 arrangements")
  expect tab.count(css(".outcome .tile")) == 7 and tab.count(css(".solution")) == 0
}

test "an exchange is called the only hope just when one was left" {
  set_time_limit(120s)
  has_traded = each(false, true)
  tab = open_green_form(players: ["Ann"])
  if has_traded {
    trade(tab, 2, "red 5", "a digit")
    trade(tab, 1, "yellow duck", "a digit")
    expect tab.count(piece("yellow 6")) == 1 and tab.count(piece("blue 9")) == 1
  }

  give_up(tab)
  expect tab.is_visible("That hand was impossible")
  expect tab.has_text(css(".outcome"), "An exchange was your only hope.") == not has_traded
}
