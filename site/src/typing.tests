import test_tabs
import ./playing { open_game, tiles_in }

with test_tabs

test "a password can be typed, and Backspace takes back the last tile" {
  tab = open_game()
  for key in ["g", "7", "x", "k", "d", "backspace", "7"] { tab.press(key) }
  expect tiles_in(tab, ".password") == "red goat, yellow K"
  tab.click("Clear")
  expect tiles_in(tab, ".password") == ""
}

test "typing in a dialog, or after banking, moves no tiles" {
  tab = open_game()
  for key in ["g", "7", "k"] { tab.press(key) }
  tab.click("How to play")
  tab.press("a")
  tab.click("Got it")
  tab.click("Bank it")
  tab.press("backspace")
  expect tiles_in(tab, ".banked-row") == "red goat, green 7, yellow K"
}

test "a letter can be typed as the capital that its tile shows" {
  tab = open_game()
  tab.press("shift+k")
  expect tiles_in(tab, ".password") == "yellow K"
}

test "a key that's held a little too long leaves its tile in the password" {
  tab = open_game()
  tab.key_down("k")
  tab.key_repeat("k")
  tab.key_up("k")
  expect tiles_in(tab, ".password") == "yellow K"
}

test "each tile's key moves it once, with or without Shift, however long it's held" {
  set_time_limit(120s)
  (is_shifted, repeats) = (each(false, true), each(0, 1, 2))
  tab = open_game()
  for key in ["g", "4", "a", "k", "7", "d", "a"] {
    needs_shift = is_shifted and key.to_int() is none
    if needs_shift { tab.key_down("shift") }
    tab.key_down(key)
    for _ in 0..repeats { tab.key_repeat(key) }
    tab.key_up(key)
    if needs_shift { tab.key_up("shift") }
  }

  expect tiles_in(tab, ".password") == "red goat, blue 4, yellow K, green 7, blue duck"
}

test "a held Backspace goes on taking tiles back, and the browser's own shortcuts take none" {
  tab = open_game()
  for key in ["g", "7", "k", "ctrl+a", "alt+d"] { tab.press(key) }
  tab.key_down("backspace")
  tab.key_repeat("backspace")
  tab.key_up("backspace")
  expect tiles_in(tab, ".password") == "red goat"
}
