import test_tabs { BrowserTab, css }
import ../playing {
  click_on, draw_with, give_up, lift, open_deal, open_game, open_goat_form, piece, read_scores,
  tap_tiles, tiles_in, type_row,
}

with test_tabs

test "a tap sends a tile to the end of the password, and another sends it back" {
  tab = open_game()
  tap_tiles(tab, "red A, red goat, green 2, red goat")
  expect tiles_in(tab, ".password") == "red A, green 2"
  expect tiles_in(tab, ".rack") == "blue 4, green 7, yellow K, blue duck, red goat"
  expect tab.is_focused(piece("red goat"))
}

test "a tile can be dragged into the password, and along it" {
  tab = open_game()
  tab.drag(piece("blue duck"), css(".password ul"))
  tap_tiles(tab, "red A, green 2")
  tab.drag(piece("green 2"), piece("blue duck"))
  expect tiles_in(tab, ".password") == "green 2, blue duck, red A"
}

test "a drag that's canceled moves nothing" {
  tab = open_game()
  tab.point_at(piece("red A"), 20.0, 20.0)
  tab.pointer_down()
  tab.point_at(css(".password ul"), 40.0, 40.0)
  tab.press("escape")
  tab.pointer_up()
  expect tiles_in(tab, ".password") == ""
}

test "the row is still there after a reload" {
  tab = open_game()
  tap_tiles(tab, "yellow K, blue 4")
  tab.reload()
  expect tiles_in(tab, ".password") == "yellow K, blue 4"
}

test "just the tiles at fault are marked, for every requirement that fails" {
  tab = open_game()
  tap_tiles(tab, "red goat, red A, yellow K")
  tab.click("One more")
  tap_tiles(tab, "yellow K, blue duck")
  tab.click("One more")
  expect marked(tab) == "blue duck"
  tap_tiles(tab, "red goat, blue 4, red goat, green 7")
  expect tiles_in(tab, ".password") == "red A, blue duck, blue 4, red goat, green 7"
  expect marked(tab) == "blue 4, red goat, green 7"
  tap_tiles(tab, "blue 4, yellow K")
  expect marked(tab) == ""
}

fn marked(tab: BrowserTab) -> Text {
  labels = "{tiles_in(tab, ".password")}, {tiles_in(tab, ".rack")}"
  labels.split_text(", ")
    .filter(label => tab.count(css(".blamed[aria-label='{label}']")) == 1)
    .join(", ")
}

test "quick taps in one place take one tile after another" {
  tab = open_game()
  tab.double_click(piece("red goat"))
  expect tiles_in(tab, ".password") == "red goat, blue 4"
}

const how_to_drop = "To put the tile down, press Space or click its dots again."

test "a try waits for a lifted tile to be put down, and the page says how" {
  set_time_limit(120s)
  tab = open_goat_form(players: ["Ann", "Bo"])
  give_up(tab)
  type_row(tab, "cb")
  lift(tab, "green 2", "up")
  click_on(tab, "Hack it")
  expect not tab.is_visible("Hack failed")
  expect tab.is_visible("Bo's try.") and tab.is_visible(how_to_drop)
  expect tab.count(css(".mark, .complaint, .failed, .blamed, .tally")) == 0
  if each(false, true) { tab.click("Move green 2") } else { tab.press("space") }
  expect not tab.is_visible(how_to_drop)
  tab.click("Hack it")
  expect read_scores(tab) == "Ann 0, Bo 20"
}

test "a row that a lifted tile has broken isn't ticked, banked or multiplied" {
  set_time_limit(120s)
  tab = open_deal(3, players: ["Ann"])
  draw_with(tab, "cgb")
  type_row(tab, "be")
  lift(tab, "green goat", "left")
  expect tab.texts(css(".failed .demand")) == ["Any goat must be beside a red tile."]
  click_on(tab, each("Bank it", "One more"))
  expect read_scores(tab) == "Ann 0" and tab.texts(css(".pot")) == ["20"]
  tab.press("escape")
  expect tab.texts(css(".tally")) == ["2 of 2 met"]
  tab.click("Bank it")
  expect tiles_in(tab, ".banked-row") == "green cat, green goat, red E"
}
