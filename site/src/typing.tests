import test_tabs
import ./playing { open_game, tiles_in }

with test_tabs

test "a password can be typed, and Backspace takes back the last tile" {
  tab = open_game()
  for key in ["g", "7", "x", "k", "d", "backspace", "7"] { tab.press(key) }
  expect tiles_in(tab, ".password") == "red goat, yellow K"
  tab.click("Clear")
  expect tiles_in(tab, ".password") == ""
}

test "typing in a dialog, or after banking, moves no tiles" {
  tab = open_game()
  for key in ["g", "7", "k"] { tab.press(key) }
  tab.click("How to play")
  tab.press("a")
  tab.click("Got it")
  tab.click("Bank it")
  tab.press("backspace")
  expect tiles_in(tab, ".banked-row") == "red goat, green 7, yellow K"
}
