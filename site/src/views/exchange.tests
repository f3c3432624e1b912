import test_tabs { wait }
import ../playing { give_up, open_game, tap_tiles, tiles_in, trade }

with test_tabs

test "there are two exchanges, and a reload doesn't bring them back" {
  tab = open_game()
  tap_tiles(tab, "red A, red goat")
  trade(tab, 2, "red A", "an animal")
  expect tab.is_visible("You traded the red A for the yellow cat.")
  trade(tab, 1, "green 7", "a letter")
  tab.reload()
  expect tiles_in(tab, ".password") == "yellow cat, red goat"
  expect tiles_in(tab, ".rack") == "blue 4, red Z, yellow K, blue duck, green 2"
  expect tab.is_disabled("Exchange (0 left)")
}

test "a double click on a pile doesn't move the tile that's behind it" {
  tab = open_game()
  tap_tiles(tab, "red goat, blue 4, green 7")
  tab.click("Exchange (2 left)")
  tab.click("Throw away red A")
  wait(1s)
  tab.double_click("Draw a letter")
  expect tiles_in(tab, ".password") == "red goat, blue 4, green 7"
}

test "an exchange that's abandoned costs nothing, and is forgotten" {
  tab = open_game()
  tab.click("Exchange (2 left)")
  tab.click("Throw away red A")
  tab.click("Keep my tiles")
  tab.click("Exchange (2 left)")
  expect tab.is_disabled("Draw a digit")
}

test "the answer after giving up uses the tiles as they are after an exchange" {
  tab = open_game(deck: [:measures(:legs, :at_least(7))])
  tap_tiles(tab, "red A, red goat, blue 4")
  tab.click("One more")
  trade(tab, 2, "green 7", "an animal")
  give_up(tab)
  expect tiles_in(tab, ".solution") == "red A, red goat, blue 4, yellow cat"
}
