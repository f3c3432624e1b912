import test_tabs { BrowserTab, css }
import ../playing {
  call_impossible, give_up, hack_with, open_goat_form, open_green_form, piece, tap_tiles, tiles_in,
  type_row,
}

with test_tabs

fn is_trying(tab: BrowserTab, name: Str) -> Bool {
  tab.texts(css(".briefing strong")) == ["{name}'s try."]
    and tab.has_text(css(".scores [aria-current='true']"), name)
    and tab.count(css(".outcome, .results")) == 0
}

test "one friend's row fails and is told why, and the next friend's is the answer" {
  tab = open_goat_form()
  give_up(tab)
  expect is_trying(tab, "Bo") and tiles_in(tab, ".password") == "" and tab.is_disabled("Hack it")
  expect tab.texts(css(".stakes .pot, .stakes small"))
    == ["20", "Win 20 if it works", "Win 4 if it is"]
  expect tab.has_text(css(".briefing"), "Ann gave up. You get one go, with no hints, to win 20.")
  tap_tiles(tab, "green goat, yellow K, green 2")
  expect tab.count(css(".mark, .complaint, .failed, .blamed, .tally")) == 0
  tab.click("Hack it")
  tab.press("backspace")
  expect tiles_in(tab, ".missed-row") == "green goat, yellow K, green 2"
  expect tab.texts(css(".complaint"))
    == ["Yours has 1 digit and 1 letter.", "The green goat has no red tile beside it."]
  expect tab.texts(css(".blamed .caption")) == ["green goat"]
  expect tab.texts(css(".outcome button")) == ["Let Cy try"]

  tab.click("Let Cy try")
  expect is_trying(tab, "Cy") and tiles_in(tab, ".password") == ""
  hack_with(tab, "green goat, red E, green 2, yellow 9")
  expect tiles_in(tab, ".solution") == "green goat, red E, green 2, yellow 9"
  expect tab.texts(css(".tally")) == ["3 of 3 met"]

  tab.click("Pass to Bo")
  expect tab.is_visible("Form 1 of 3") and tab.is_visible("Exchange (2 left)")
  expect tiles_in(tab, ".rack")
    == "yellow 6, green U, yellow goat, blue 1, red 2, green A, green cat"
}

test "a working row is shown only after the last wrong call" {
  tab = open_goat_form()
  give_up(tab)
  call_impossible(tab)
  expect is_trying(tab, "Cy") and tab.has_text(css(".briefing"), "Bo says it's impossible.")
  call_impossible(tab)
  expect tab.is_visible("This would have worked") and tab.texts(css(".tally")) == ["3 of 3 met"]
}

// All that the page says or shows, apart from the tiles themselves.
fn hints(tab: BrowserTab) -> List<Text> {
  tab.texts(css("h3, .scores, .briefing, .checklist, .heckler, .stakes")) + [
    tab.attribute(css(".padlock"), "aria-label") else "",
    "{tab.count(css(".mark, .failed, .blamed, .tally"))} {tab.count(css("button:disabled"))}",
  ]
}

test "until it's submitted, a good row looks just like a bad one" {
  tab = open_goat_form()
  give_up(tab)
  type_row(tab, "gk2")
  of_bad_row = hints(tab)
  tab.click("Clear")
  type_row(tab, "cb2")
  expect tiles_in(tab, ".password") == "green cat, yellow bee, green 2"
  expect hints(tab) == of_bad_row
}

test "a try's tiles move by tap, drag and key" {
  tab = open_goat_form()
  give_up(tab)
  tap_tiles(tab, "red E")
  type_row(tab, "9k")
  tab.press("backspace")
  tab.drag(piece("green goat"), piece("red E"))
  expect tiles_in(tab, ".password") == "green goat, red E, yellow 9"
}

test "a solo player sees a working row at once" {
  tab = open_goat_form(players: ["Guest"])
  give_up(tab)
  expect tab.is_visible("This would have worked") and tab.is_visible("Next form")
}
