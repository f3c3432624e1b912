// Helpers for the page's tests.
import json
import test_tabs { BrowserTab, css, open_tab, wait }
import ./rules/dealer { Deal }
import ./rules/game { Game, Players, Seed }
import ./rules/hand { Hand }
import ./rules/requirements { Requirement }
import ./rules/round { Round }
import ./rules/samples { game_with, row_of, usual_tiles }
import ./rules/save { Save }

const spares = row_of("red Z, blue E, yellow 6, red 1, yellow cat, green fish")

// No choice of 4, 7 and 2 adds up to 10, so the last of these takes an exchange.
const usual_deck: List<Requirement> = [
  :apart(:species(:goat), :even),
  :placed(:last, :consonant),
  :measures(:digit_sum, :exactly(10)),
]

pub fn open_save(text: Str, browser: Str = "tab") -> BrowserTab {
  tab = open_tab("/", browser: browser)
  tab.store(:unsent, "save", text)
  tab
}

// Opens the page on a game whose first round has the usual tiles, and the spares above.
pub fn open_game(
  players: List<Text> = ["Ada"],
  deck: List<Requirement> = usual_deck,
  browser: Str = "tab",
) -> BrowserTab {
  round = Round(Deal { hand: Hand(usual_tiles, spares), deck })
  open_save(json.encode(Save(game_with(round, players: players))), browser: browser)
}

// Opens the page on the first form of a real deal.
pub fn open_deal(
  seed: Seed,
  players: Players = ["Ann", "Bo", "Cy"],
  browser: Str = "tab",
) -> BrowserTab {
  open_save(json.encode(Save(Game(seed, players))), browser: browser)
}

// Fills in New game, which has to have at most this many fields, and presses Deal.
pub fn sign_up(tab: BrowserTab, names: [Text]) {
  tab.click("New game")
  for seat, name in names {
    if seat >= tab.count(css("dialog input")) { tab.click("Add a friend") }
    tab.type("Player {seat + 1}", name)
  }

  tab.click("Deal")
}

// Starts a new game of deal 3, and keeps the vault.
pub fn start_again(tab: BrowserTab, names: [Text]) {
  sign_up(tab, names)
  tab.visit("/?deal=3")
  tab.click("Take the dare")
}

pub fn type_row(tab: BrowserTab, keys: Str) {
  for key in keys.chars { tab.press("{key}") }
}

// Types each word as a row, and takes one more requirement with it.
pub fn draw_with(tab: BrowserTab, rows: Str) {
  for keys in rows.words() {
    if tab.is_enabled("Clear") { tab.click("Clear") }
    type_row(tab, keys)
    tab.click("One more")
  }
}

pub fn piece(label: Str) -> Text { css(".piece[aria-label='{label}']") }

pub fn tap_tiles(tab: BrowserTab, labels: Str) {
  for tile in row_of(labels) { tab.click(piece(tile.label())) }
}

// Reads back the tiles that are drawn in a list, from left to right.
pub fn tiles_in(tab: BrowserTab, list: Str) -> Text {
  labels = List.filled_by(tab.count(css("{list} .tile")), i => {
    tab.attribute(css("{list} li:nth-child({i + 1}) .tile"), "aria-label") else "?"
  })

  labels.join(", ")
}

// Clicks the dots under a tile, and moves it with these keys, without putting it down.
pub fn lift(tab: BrowserTab, label: Str, keys: Str) {
  tab.click("Move {label}")
  for key in keys.words() { tab.press(key) }
}

// `tab.click` fails the test if a button is disabled, though a person can still click there. This
// aims at one of the pot's buttons through its panel, so it clicks either way.
pub fn click_even_if_disabled(tab: BrowserTab, button: Str) {
  (box, panel) = (tab.bounding_box(button), tab.bounding_box(css(".stakes")))
  tab.point_at(css(".stakes"), box.x - panel.x + 30.0, box.y - panel.y + 15.0)
  tab.pointer_down()
  tab.pointer_up()
}

// The buttons that make an exchange, while there are this many left.
pub fn trade_buttons(left: Int, tile: Str, pile: Str) -> List<Text> {
  ["Exchange ({left} left)", "Throw away {tile}", "Draw {pile}"]
}

pub fn trade(tab: BrowserTab, left: Int, tile: Str, pile: Str) {
  for button in trade_buttons(left, tile, pile) { tab.click(button) }
}

pub fn give_up(tab: BrowserTab) {
  tab.click("Give up")
  tab.click("Yes, give up")
}

// Takes a lone player from the first form to the third, with nothing banked.
pub fn skip_to_last_form(tab: BrowserTab) {
  for _ in 0..2 {
    give_up(tab)
    tab.click("Next form")
  }
}

// The wait keeps this from being taken for the second half of a double click.
pub fn call_impossible(tab: BrowserTab) {
  wait(1s)
  tab.click("It's impossible")
}

pub fn hack_with(tab: BrowserTab, labels: Str) {
  tap_tiles(tab, labels)
  tab.click("Hack it")
}

// Ann's pot is 40, with "Any goat must be beside a red tile" and "more digits than letters".
pub fn open_goat_form(players: Players = ["Ann", "Bo", "Cy"]) -> BrowserTab {
  tab = open_deal(3, players: players)
  draw_with(tab, "cgb cge")
  tab
}

// Ann's pot is 40, with "exactly 2 letters" and "exactly 2 green tiles", and she holds one green.
pub fn open_green_form(players: Players = ["Ann", "Bo", "Cy"], browser: Str = "tab") -> BrowserTab {
  tab = open_deal(1, players: players, browser: browser)
  draw_with(tab, "dk4 dkh")
  tab
}

// Ann has given up the green form, Bo has called it impossible, and Cy has laid one tile.
pub fn open_last_try(browser: Str = "tab") -> BrowserTab {
  tab = open_green_form(browser: browser)
  give_up(tab)
  call_impossible(tab)
  type_row(tab, "k")
  tab
}

// Any three tiles meet the first requirement, whatever was dealt.
pub fn lay_three_tiles(tab: BrowserTab) {
  for _ in 0..3 { tab.click(css(".rack li:first-child .piece")) }
}

pub fn bank_opening_pot(tab: BrowserTab) {
  lay_three_tiles(tab)
  tab.click("Bank it")
}

// Takes one more requirement with each of these rows but the last, and banks with that.
pub fn bank_with(tab: BrowserTab, rows: Str) {
  (earlier, some(last)) = rows.cut_last(' ') else panic("there's only one row")
  draw_with(tab, earlier)
  tab.click("Clear")
  type_row(tab, last)
  tab.click("Bank it")
}

pub fn rename(tab: BrowserTab, name: Str, typed: Str) {
  tab.click("Rename {name}")
  tab.type("New name", typed)
  tab.click("Rename")
}

pub fn is_trying(tab: BrowserTab, name: Str) -> Bool {
  tab.texts(css(".briefing strong")) == ["{name}'s try."]
    and tab.has_text(css(".scores [aria-current='true']"), name)
    and tab.count(css(".outcome, .results")) == 0
}

// Gives each player's name, biggest pot and total.
pub fn read_vault(tab: BrowserTab) -> Text {
  tab.click("Vault")
  cells = tab.texts(css("dialog tbody td, dialog tbody th")).join(" ")
  tab.click("Close")
  cells
}

pub fn read_scores(tab: BrowserTab) -> Text { tab.texts(css(".scores li")).join(", ") }

// Gives each player's name and points in the table at the end of a game.
pub fn read_results(tab: BrowserTab) -> Text {
  tab.texts(css(".results tbody td, .results tbody th")).join(" ")
}

// Whether all that a selector matches is inside a window of this height, without scrolling.
pub fn is_in_sight(tab: BrowserTab, selector: Str, height: Int) -> Bool {
  boxes = tab.bounding_boxes(css(selector))
  not boxes.is_empty() and boxes.all(box => box.y >= 0.0 and box.y + box.height <= F64(height))
}

// These rows take the first form of deal 3 to eight requirements, and a pot of 1,920.
pub const seven_draws = "cgb cge cgeb29 c9geb2 9geb2 9ge2b 9e2b"

// Two more take it to all ten.
pub const nine_draws = "{seven_draws} be29 beg29"
