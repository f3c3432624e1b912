import test_tabs { css, open_tab }
import ../playing { is_in_sight }

with test_tabs

test "How to play explains hacking, and still opens at its top on a small phone" {
  tab = open_tab("/")
  tab.resize(360, 640)
  tab.click("How to play")
  expect is_in_sight(tab, "dialog h2", 640)
  expect tab.has_text(css("dialog"), "Hack it wins half the pot if your row works")
  expect tab.has_text(css("dialog"), "It's impossible wins a tenth if no row does")
}

test "How to play mentions renaming" {
  tab = open_tab("/")
  tab.click("How to play")
  expect tab.is_visible("To rename a player, press their name in the scores at the top.")
}
