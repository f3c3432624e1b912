import test_tabs { css }
import ../playing { open_game, piece, tap_tiles, tiles_in }

with test_tabs

test "a tap sends a tile to the end of the password, and another sends it back" {
  tab = open_game()
  tap_tiles(tab, "red A, red goat, green 2, red goat")
  expect tiles_in(tab, ".password") == "red A, green 2"
  expect tiles_in(tab, ".rack") == "blue 4, green 7, yellow K, blue duck, red goat"
  expect tab.is_focused(piece("red goat"))
}

test "a tile can be dragged into the password, and along it" {
  tab = open_game()
  tab.drag(piece("blue duck"), css(".password ul"))
  tap_tiles(tab, "red A, green 2")
  tab.drag(piece("green 2"), piece("blue duck"))
  expect tiles_in(tab, ".password") == "green 2, blue duck, red A"
}

test "a drag that's canceled moves nothing" {
  tab = open_game()
  tab.point_at(piece("red A"), 20.0, 20.0)
  tab.pointer_down()
  tab.point_at(css(".password ul"), 40.0, 40.0)
  tab.press("escape")
  tab.pointer_up()
  expect tiles_in(tab, ".password") == ""
}

test "the row is still there after a reload" {
  tab = open_game()
  tap_tiles(tab, "yellow K, blue 4")
  tab.reload()
  expect tiles_in(tab, ".password") == "yellow K, blue 4"
}
