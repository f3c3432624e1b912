import test_tabs { BrowserTab, css }
import ../playing {
  bank_opening_pot, call_impossible, give_up, lay_three_tiles, open_deal, open_game, read_results,
  read_scores, tap_tiles,
}

with test_tabs

// Plays a round for each of `banks`, and leaves the last one's outcome showing.
fn play_rounds(tab: BrowserTab, banks: [Bool]) {
  for i, does_bank in banks {
    if i > 0 { tab.click(css(".outcome button")) }
    if does_bank { bank_opening_pot(tab) } else { give_up(tab) }

    // Any friends are wrong about an opening form, and so win nothing.
    while tab.is_visible("It's impossible") { call_impossible(tab) }
  }
}

test "the results have each form's winnings, with the winner first" {
  set_time_limit(120s)
  tab = open_game(players: ["Ada", "Bo"])
  tap_tiles(tab, "red goat, red A, blue 4")
  tab.click("One more")
  tap_tiles(tab, "yellow K")
  tab.click("Bank it")
  tab.click("Pass to Bo")
  play_rounds(tab, [true, false, true, false, true])
  expect tab.is_visible("Bo wins!")
  expect read_results(tab) == "Bo 10 10 10 0 30 Ada 20 0 0 0 20"
  tab.click("Play again")
  expect read_scores(tab) == "Ada 0, Bo 0" and tab.is_visible("Form 1 of 3")
}

test "a solo game ends with its total" {
  tab = open_game()
  play_rounds(tab, [true, true, false])
  expect tab.is_visible("You got away with 20 points!")
  expect read_results(tab) == "Ada 10 10 0 20"
  expect tab.texts(css("thead th")) == ["Player", "Form 1", "Form 2", "Form 3", "Total"]
}

test "nobody wins a game in which nothing was banked" {
  tab = open_game()
  play_rounds(tab, [false, false, false])
  expect tab.is_visible("The forms win this time.")
}

test "two of three friends can tie, and the game waits for the last of them" {
  set_time_limit(120s)
  tab = open_game(players: ["Ada", "Bo", "Cy"])
  play_rounds(tab, [true, true, false, false, false, true, true, false])
  tab.click("Pass to Cy")
  expect tab.count(css(".results")) == 0
  bank_opening_pot(tab)
  expect tab.texts(css(".results h2")) == ["Ada and Cy tie!"]
  expect read_scores(tab) == "Ada 20, Bo 10, Cy 20"
}

test "the results wait for the last try, and a hack can decide the winner" {
  set_time_limit(120s)
  ann = each("Ann", "W".repeat(14))
  tab = open_deal(3, players: [ann, "Bo"])
  tab.set_reduced_motion(true)
  tab.resize(390, 760)
  play_rounds(tab, [true, true, true, true, false])
  tab.click("Pass to Bo")
  give_up(tab)
  expect tab.count(css(".results")) == 0
  lay_three_tiles(tab)
  tab.click("Hack it")
  expect tab.texts(css(".results h2")) == ["{ann} wins!"]
  expect tab.texts(css("thead th")) == ["Player", "Form 1", "Form 2", "Form 3", "Hacks", "Total"]
  expect read_results(tab) == "{ann} 10 10 0 5 25 Bo 10 10 0 0 20"
  expect tab.bounding_boxes(css("th, td")).all(cell => cell.x + cell.width <= 390.0)
  expect not tab.overflows_horizontally(css("html"))
}
