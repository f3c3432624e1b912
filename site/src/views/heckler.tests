import test_tabs { css }
import ../playing { open_game, tap_tiles }

with test_tabs

test "the padlock talks a new player through the first draw" {
  tab = open_game()
  expect tab.has_text(css(".heckler"), "put any three tiles in the box")
  tap_tiles(tab, "red goat, blue 4, red A")
  expect tab.has_text(css(".heckler"), "double the pot")
  tab.click("One more")
  expect tab.attribute(css(".padlock"), "aria-label") == "A smug padlock"
}
