import test_tabs { css }
import ../playing { draw_with, open_deal, open_game, tap_tiles }

with test_tabs

test "the first requirement follows the row, tile by tile" {
  tab = open_game()
  expect tab.texts(css(".demand")) == ["Must have at least 3 tiles."]
  tap_tiles(tab, "red A, red goat")
  expect tab.texts(css(".complaint")) == ["Yours has 2 tiles."]
  expect tab.texts(css(".tally")) == ["0 of 1 met"]
  tap_tiles(tab, "blue 4")
  expect tab.count(css(".complaint")) == 0
  expect tab.texts(css(".tally")) == ["1 of 1 met"]
}

test "each requirement has its own tick or cross" {
  tab = open_game()
  tap_tiles(tab, "red A, red goat, blue 4")
  tab.click("One more")
  expect tab.texts(css(".failed .demand")) == ["No goat beside an even digit."]
  expect tab.attribute(css(".checklist li:first-child .mark"), "aria-label") == "Not met"
  expect tab.attribute(css(".checklist li:last-child .mark"), "aria-label") == "Met"
}

test "two requirements of one kind have a different joke under each" {
  tab = open_deal(3)
  draw_with(tab, "cgb cge cgeb29")
  expect tab.texts(css("li:nth-child(odd) .demand"))
    == ["Any cat must be beside an odd digit.", "Any goat must be beside a red tile."]
  expect tab.texts(css("li:nth-child(odd) .small-print"))
    == ["It gets lonely.", "It can't be left unsupervised."]
}
