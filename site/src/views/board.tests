import random
import test_tabs { BrowserTab, css, open_tab, wait }
import ../playing {
  click_even_if_disabled, draw_with, give_up, lift, open_deal, open_game, open_goat_form, piece,
  read_scores, tap_tiles, tiles_in, type_row,
}

with test_tabs

test "a tap sends a tile to the end of the password, and another sends it back" {
  tab = open_game()
  tap_tiles(tab, "red A, red goat, green 2, red goat")
  expect tiles_in(tab, ".password") == "red A, green 2"
  expect tiles_in(tab, ".rack") == "blue 4, green 7, yellow K, blue duck, red goat"
  expect tab.is_focused(piece("red goat"))
}

test "a tile can be dragged into the password, and along it" {
  tab = open_game()
  tab.drag(piece("blue duck"), css(".password ul"))
  tap_tiles(tab, "red A, green 2")
  tab.drag(piece("green 2"), piece("blue duck"))
  expect tiles_in(tab, ".password") == "green 2, blue duck, red A"
}

test "a finger can tap a tile in, and drag another by its grip" {
  tab = open_game()
  tab.tap(piece("red A"))
  tab.finger_down("Move blue duck", 20.0, 8.0)
  tab.finger_move(css(".password ul"), 300.0, 50.0)
  tab.finger_move(css(".password ul"), 320.0, 50.0)
  tab.finger_up()
  expect tiles_in(tab, ".password") == "red A, blue duck"
}

test "a drag that's canceled moves nothing" {
  tab = open_game()
  tab.point_at(piece("red A"), 20.0, 20.0)
  tab.pointer_down()
  tab.point_at(css(".password ul"), 40.0, 40.0)
  tab.press("escape")
  tab.pointer_up()
  expect tiles_in(tab, ".password") == ""
}

test "the row is still there after a reload" {
  tab = open_game()
  tap_tiles(tab, "yellow K, blue 4")
  tab.reload()
  expect tiles_in(tab, ".password") == "yellow K, blue 4"
}

test "just the tiles at fault are marked, for every requirement that fails" {
  tab = open_game()
  tap_tiles(tab, "red goat, red A, yellow K")
  tab.click("One more")
  tap_tiles(tab, "yellow K, blue duck")
  tab.click("One more")
  expect marked(tab) == "blue duck"
  tap_tiles(tab, "red goat, blue 4, red goat, green 7")
  expect tiles_in(tab, ".password") == "red A, blue duck, blue 4, red goat, green 7"
  expect marked(tab) == "blue 4, red goat, green 7"
  tap_tiles(tab, "blue 4, yellow K")
  expect marked(tab) == ""
}

fn marked(tab: BrowserTab) -> Text {
  labels = "{tiles_in(tab, ".password")}, {tiles_in(tab, ".rack")}"
  labels.split_text(", ")
    .filter(label => tab.count(css(".blamed[aria-label='{label}']")) == 1)
    .join(", ")
}

test "quick taps in one place take one tile after another" {
  tab = open_game()
  tab.double_click(piece("red goat"))
  expect tiles_in(tab, ".password") == "red goat, blue 4"
}

const how_to_drop = "To put the tile down, press Space or click its dots again."

test "a try waits for a lifted tile to be put down, and the page says how" {
  set_time_limit(120s)
  tab = open_goat_form(players: ["Ann", "Bo"])
  give_up(tab)
  type_row(tab, "cb")
  lift(tab, "green 2", "up")
  click_even_if_disabled(tab, "Hack it")
  expect not tab.is_visible("Hack failed")
  expect tab.is_visible("Bo's try.") and tab.is_visible(how_to_drop)
  expect tab.count(css(".mark, .complaint, .failed, .blamed, .tally")) == 0
  if each(false, true) { tab.click("Move green 2") } else { tab.press("space") }
  expect not tab.is_visible(how_to_drop)
  tab.click("Hack it")
  expect read_scores(tab) == "Ann 0, Bo 20"
}

test "a row that a lifted tile has broken isn't ticked, banked or multiplied" {
  set_time_limit(120s)
  tab = open_deal(3, players: ["Ann"])
  draw_with(tab, "cgb")
  type_row(tab, "be")
  lift(tab, "green goat", "left")
  expect tab.texts(css(".failed .demand")) == ["Any goat must be beside a red tile."]
  click_even_if_disabled(tab, each("Bank it", "One more"))
  expect read_scores(tab) == "Ann 0" and tab.texts(css(".pot")) == ["20"]
  tab.press("escape")
  expect tab.texts(css(".tally")) == ["2 of 2 met"]
  tab.click("Bank it")
  expect tiles_in(tab, ".banked-row") == "green cat, green goat, red E"
}

test "Bank it doesn't wait for a tile that's only been moved along the rack" {
  set_time_limit(120s)
  tab = open_deal(3, players: ["Ann"])
  type_row(tab, "cgb")
  before = tab.bounding_box(piece("yellow 9"))
  lift(tab, "yellow 9", "left")
  wait(1s)
  expect tab.bounding_box(piece("yellow 9")).x < before.x
  expect tab.is_visible(how_to_drop) and tab.is_enabled("Bank it")
  tab.click("Bank it")
  expect read_scores(tab) == "Ann 10"
  expect tiles_in(tab, ".banked-row") == "green cat, green goat, yellow bee"
}

test "a tile that's left lifted isn't held in the try that another tab starts" {
  set_time_limit(120s)
  tab = open_goat_form()
  lift(tab, "green 2", "up")
  expect tab.is_visible(how_to_drop)
  give_up(open_tab("/"))
  expect tab.is_visible("Bo's try.") and not tab.is_visible(how_to_drop)
  expect row_on_show(tab).is_empty()
  lift(tab, "green cat", "up space")
  expect tiles_in(tab, ".password") == "green cat"
}

const dealt: List<Text> = [
  "green cat", "green goat", "red E", "green 2", "yellow 9", "yellow K", "yellow bee",
]

// The tiles that a person sees in the password box. A lifted one is drawn apart from its list, so
// this goes by where they are on the screen.
fn row_on_show(tab: BrowserTab) -> List<Text> {
  box = tab.bounding_box(css(".password"))
  dealt
    .map(label => (label, tab.bounding_box(piece(label))))
    .filter(((_, tile)) => box.y < tile.y + tile.height / 2.0 < box.y + box.height)
    .sorted_by(((_, tile)) => tile.x.to_int_clamped(0, 9999))
    .map(((label, _)) => label)
}

// Which of deal 3's first two requirements a row breaks, newest first.
fn broken_by(row: [Text]) -> List<Text> {
  var broken = List<Text>()
  if row.find("green goat") is some(at)
      and not (row.get(at + 1) == "red E" or (at > 0 and row[at - 1] == "red E")) {
    broken.push("Any goat must be beside a red tile.")
  }

  if row.size < 3 { broken.push("Must have at least 3 tiles.") }
  broken
}

test "wherever a tile is held, the marks and the buttons go by the row on show, or the page waits" {
  set_time_limit(120s)
  button = each("Bank it", "One more", "Hack it")
  is_try = button == "Hack it"
  tab = open_deal(3, players: ["Ann", "Bo"])
  tab.set_reduced_motion(true)
  draw_with(tab, "cgb")
  if is_try { give_up(tab) } else { tab.click("Clear") }
  type_row(tab, "cge")
  saved = tab.stored(:unsent, "save")
  var rng = random.new(button.size)
  for _ in 0..12 {
    tab.store(:unsent, "save", saved, is_heard: false)
    tab.reload()

    // A typed key changes the row under the lifted tile.
    keys = List.filled_by(rng.below(4), _ => ["left", "right", "up", "down", "9"][rng.below(5)])
    lift(tab, dealt[rng.below(5)], keys.join(" "))
    wait(1s)
    row = row_on_show(tab)
    expect tab.texts(css(".failed .demand")) == if is_try { [] } else { broken_by(row) }

    click_even_if_disabled(tab, button)
    if tab.is_visible(how_to_drop) {
      expect tab.count(css(".outcome")) == 0 and tab.count(css(".demand")) == 2
      tab.press("space")
      wait(1s)
      click_even_if_disabled(tab, button)
    }

    works = broken_by(row).is_empty()
    expect tiles_in(tab, ":is(.password, .outcome)") == row.join(", ")
    expect tab.texts(css(".stamp, .pot")) == match button {
      "Bank it" => [if works { "Account created" } else { "20" }]
      "One more" => [if works { "40" } else { "20" }]
      else => [if works { "Hacked" } else { "Hack failed" }]
    }
  }
}

test "in the middle of a drag, the marks go by the row on show, and nothing else can be banked" {
  set_time_limit(120s)
  (tile, tray, x) = each(
    ("green goat", ".password", 15.0),
    ("red E", ".rack", 15.0),
    ("yellow 9", ".password", 215.0),
  )

  tab = open_deal(3, players: ["Ann"])
  tab.set_reduced_motion(true)
  draw_with(tab, "cgb")
  type_row(tab, "be")
  tab.point_at(piece(tile), 20.0, 20.0)
  tab.pointer_down()
  tab.point_at(css(tray), x, 40.0)
  wait(1s)
  row = row_on_show(tab)
  expect not broken_by(row).is_empty() and tab.texts(css(".failed .demand")) == broken_by(row)
  expect tab.is_disabled("Bank it") and tab.is_disabled("One more")
}
