import test_tabs { css, wait }
import ../playing { open_game, tap_tiles, tiles_in }

with test_tabs

test "the pot can be neither banked nor raised until the row passes" {
  tab = open_game()
  tap_tiles(tab, "red goat, blue 4")
  expect tab.is_disabled("Bank it") and tab.is_disabled("One more")
  tap_tiles(tab, "red A")
  expect tab.is_enabled("Bank it") and tab.is_enabled("One more")
}

test "each draw multiplies the pot, and every failure is named and marked" {
  tab = open_game()
  tap_tiles(tab, "red A, red goat, blue 4")
  tab.click("One more")
  expect tab.texts(css(".pot")) == ["20"]
  expect tab.texts(css(".blamed .caption")) == ["red goat", "blue"]
  tap_tiles(tab, "red A, red A, blue 4, blue 4")
  tab.click("One more")
  tap_tiles(tab, "yellow K")
  tab.click("One more")
  expect tab.texts(css(".pot")) == ["120"] and tab.count(css(".pile")) == 4
  expect tab.texts(css(".worth")) == ["×3", "×2", "×2", "10"]
  expect tab.is_visible("The form has 6 more up its sleeve.")

  tap_tiles(tab, "green 2, red goat, red goat")
  expect tiles_in(tab, ".password") == "red A, blue 4, yellow K, green 2, red goat"
  expect tab.texts(css(".tally")) == ["1 of 4 met"]
  expect tab.texts(css(".complaint")) == [
    "Your digits add up to 6.",
    "The red goat is not a consonant.",
    "The green 2 is beside the red goat.",
  ]
}

test "a double click draws one requirement, even if the row already meets it" {
  tab = open_game(deck: [:mixed_colors, :measures(:length, :odd), :matching_ends])
  tap_tiles(tab, "red goat, blue 4, green 7")
  tab.click("One more")
  wait(1s)
  tab.double_click("One more")
  expect tab.texts(css(".pot")) == ["40"] and tab.is_enabled("Bank it")
}
