import test_tabs { BrowserTab, css, open_tab, wait }
import ../playing {
  call_impossible, give_up, hack_with, is_trying, open_deal, open_goat_form, open_green_form,
  open_last_try, piece, read_scores, read_vault, tap_tiles, tiles_in, trade, type_row,
}

with test_tabs

test "one friend's row fails and is told why, and the next friend's is the answer" {
  set_time_limit(120s)
  tab = open_goat_form()
  give_up(tab)
  expect is_trying(tab, "Bo") and tiles_in(tab, ".password") == "" and tab.is_disabled("Hack it")
  expect tab.texts(css(".stakes .pot, .stakes small"))
    == ["20", "Win 20 if it works", "Win 4 if it is"]
  expect tab.has_text(css(".briefing"), "Ann gave up. You get one go, with no hints, to win 20.")
  tap_tiles(tab, "green goat, yellow K, green 2")
  expect tab.count(css(".mark, .complaint, .failed, .blamed, .tally")) == 0
  tab.click("Hack it")
  tab.press("backspace")
  expect tiles_in(tab, ".missed-row") == "green goat, yellow K, green 2"
  expect tab.texts(css(".complaint"))
    == ["Yours has 1 digit and 1 letter.", "The green goat has no red tile beside it."]
  expect tab.texts(css(".blamed .caption")) == ["green goat"]
  expect tab.texts(css(".outcome button")) == ["Let Cy try"]

  tab.click("Let Cy try")
  expect is_trying(tab, "Cy") and tiles_in(tab, ".password") == ""
  hack_with(tab, "green goat, red E, green 2, yellow 9")
  expect tiles_in(tab, ".solution") == "green goat, red E, green 2, yellow 9"
  expect tab.texts(css(".tally, .winners p")) == ["Cy wins 20 for hacking it.", "3 of 3 met"]
  expect read_scores(tab) == "Ann 0, Bo 0, Cy 20" and read_vault(tab) == "Cy 20 20"

  tab.click("Pass to Bo")
  expect read_scores(tab) == "Ann 0, Bo 0, Cy 20"
  expect tab.is_visible("Form 1 of 3") and tab.is_visible("Exchange (2 left)")
  expect tiles_in(tab, ".rack")
    == "yellow 6, green U, yellow goat, blue 1, red 2, green A, green cat"
}

test "a working row is shown only after the last wrong call" {
  set_time_limit(120s)
  tab = open_goat_form()
  give_up(tab)
  call_impossible(tab)
  expect is_trying(tab, "Cy") and tab.has_text(css(".briefing"), "Bo says it's impossible.")
  call_impossible(tab)
  expect tab.is_visible("This would have worked") and tab.texts(css(".tally")) == ["3 of 3 met"]
  expect tab.texts(css(".winners p")) == ["Nobody wins anything."]
  expect read_scores(tab) == "Ann 0, Bo 0, Cy 0" and read_vault(tab) == ""
}

test "a hack ends the tries, and is banked at once" {
  set_time_limit(120s)
  tab = open_goat_form()
  give_up(tab)
  hack_with(tab, "green cat, yellow bee, green 2")
  expect tab.texts(css(".outcome button")) == ["Pass to Bo"] and not is_trying(tab, "Cy")
  tab.reload()
  expect read_scores(tab) == "Ann 0, Bo 20, Cy 0" and read_vault(tab) == "Bo 20 20"
}

test "a true call is paid only once the players move on from the last failed row" {
  set_time_limit(120s)
  tab = open_green_form()
  give_up(tab)
  tab.double_click("It's impossible")
  expect is_trying(tab, "Cy") and read_scores(tab) == "Ann 0, Bo 0, Cy 0"
  hack_with(tab, "yellow duck, green K, yellow H")
  expect tab.texts(css(".complaint")) == ["Yours has 1 green tile."]
  expect read_scores(tab) == "Ann 0, Bo 0, Cy 0" and not tab.is_visible("That hand was impossible")
  tab.click("See the verdict")
  expect tab.is_visible("That hand was impossible")
  expect tab.has_text(css(".outcome"), "all 13,700 arrangements")
  expect tab.texts(css(".winners p")) == ["Bo wins 4 for calling it impossible."]
  expect read_scores(tab) == "Ann 0, Bo 4, Cy 0" and read_vault(tab) == "Bo 4 4"
}

test "five friends who all call it impossible share half the pot" {
  set_time_limit(120s)
  tab = open_green_form(players: ["Ann", "Bo", "Cy", "Di", "Ed", "Flo"])
  give_up(tab)
  for name in ["Bo", "Cy", "Di", "Ed", "Flo"] {
    expect is_trying(tab, name)
    call_impossible(tab)
  }

  expect read_scores(tab) == "Ann 0, Bo 4, Cy 4, Di 4, Ed 4, Flo 4"
  expect read_vault(tab) == "Bo 4 4 Cy 4 4 Di 4 4 Ed 4 4 Flo 4 4"
  expect tab.count(css(".winners p")) == 5
}

test "a friend is told of the calls so far, which a failed row isn't one of" {
  set_time_limit(120s)
  tab = open_deal(1, players: ["Ann", "Bo", "Cy", "Di", "Ed"])
  give_up(tab)
  call_impossible(tab)
  hack_with(tab, "green K")
  tab.click("Let Di try")
  call_impossible(tab)
  expect is_trying(tab, "Ed") and tab.has_text(css(".briefing"), ". Bo and Di say it's impossible.")
}

test "a try has the tiles that were held at the give-up, and none of the exchanges" {
  set_time_limit(120s)
  tab = open_green_form()
  trade(tab, 2, "red 5", "an animal")
  expect tab.texts(css(".content button.minor")) == ["Clear", "Exchange (1 left)", "Give up"]
  give_up(tab)
  call_impossible(tab)
  expect tiles_in(tab, ".rack").contains("green cat") and tab.count(piece("red 5")) == 0
  expect tab.texts(css("main button.minor, main button.chunky small"))
    == ["Clear", "Win 20 if it works", "Win 4 if it is"]
  hack_with(tab, "green K, yellow H, green cat")
  expect read_scores(tab) == "Ann 0, Bo 0, Cy 20"
}

// All that the page says or shows, apart from the tiles themselves.
fn hints(tab: BrowserTab) -> List<Text> {
  tab.texts(css("h3, .scores, .briefing, .checklist, .heckler, .stakes")) + [
    tab.attribute(css(".padlock"), "aria-label") else "",
    "{tab.count(css(".mark, .failed, .blamed, .tally"))} {tab.count(css("button:disabled"))}",
  ]
}

test "until it's submitted, a good row looks just like a bad one" {
  set_time_limit(120s)
  tab = open_goat_form()
  give_up(tab)
  type_row(tab, "gk2")
  of_bad_row = hints(tab)
  tab.click("Clear")
  type_row(tab, "cb2")
  expect tiles_in(tab, ".password") == "green cat, yellow bee, green 2"
  expect hints(tab) == of_bad_row
}

test "a try's tiles move by tap, drag and key" {
  set_time_limit(120s)
  tab = open_goat_form()
  give_up(tab)
  tap_tiles(tab, "red E")
  type_row(tab, "9k")
  tab.press("backspace")
  tab.drag(piece("green goat"), piece("red E"))
  expect tiles_in(tab, ".password") == "green goat, red E, yellow 9"
}

test "a solo player sees a working row at once" {
  set_time_limit(120s)
  tab = open_goat_form(players: ["Guest"])
  give_up(tab)
  expect tab.is_visible("This would have worked") and tab.is_visible("Next form")
}

test "a reload or another tab carries on from the same try, with its row and the calls" {
  set_time_limit(120s)
  first = open_last_try()
  first.reload()
  tab = if each(false, true) { open_tab("/") } else { first }
  expect is_trying(tab, "Cy") and tiles_in(tab, ".password") == "green K"
  expect tab.has_text(css(".briefing"), "Bo says it's impossible.")
  call_impossible(tab)
  expect read_scores(first) == "Ann 0, Bo 4, Cy 4"
}

test "a new game drops unfinished tries, and pays no calls" {
  set_time_limit(120s)
  tab = open_last_try()
  if each(false, true) { tab.click("Hack it") }
  tab.click("New game")
  tab.click("Deal")
  expect tab.is_visible("Give up") and read_vault(tab) == ""
}

test "a failed row is still on show after a reload" {
  set_time_limit(120s)
  tab = open_last_try()
  tab.click("Hack it")
  tab.reload()
  expect tiles_in(tab, ".missed-row") == "green K" and tab.is_visible("See the verdict")
}

test "a double click, a double tap or a second Enter never uses up the next friend's try" {
  set_time_limit(120s)
  how = each("click", "tap", "enter")
  tab = open_deal(1, players: ["Ann", "Bo", "Cy", "Di"])
  tab.set_reduced_motion(true)
  tab.resize(each(1280, 390), 760)
  tab.click("Give up")
  press_twice(tab, "Yes, give up", how)
  expect is_trying(tab, "Bo")
  press_twice(tab, "It's impossible", how)
  expect is_trying(tab, "Cy") and tiles_in(tab, ".password") == ""
  type_row(tab, "k")
  press_twice(tab, "Hack it", how)
  press_twice(tab, "Let Di try", how)
  expect is_trying(tab, "Di") and tiles_in(tab, ".password") == ""
  type_row(tab, "k")
  tab.click("Hack it")
  press_twice(tab, "See the verdict", how)
  expect tab.is_visible("This would have worked")
}

fn press_twice(tab: BrowserTab, button: Str, how: Str) {
  wait(1s)
  match how {
    "click" => tab.double_click(button)
    "tap" => {
      // The second tap is aimed at the place, since the button has gone by then.
      box = tab.bounding_box(button)
      tab.finger_down(button, 20.0, 20.0)
      tab.finger_up()
      page = tab.bounding_box(css("body"))
      tab.finger_down(css("body"), box.x - page.x + 20.0, box.y - page.y + 20.0)
      tab.finger_up()
    }
    else => {
      tab.press_in(button, "enter")
      tab.press("enter")
    }
  }

  wait(1s)
}
