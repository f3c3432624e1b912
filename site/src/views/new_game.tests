import test_tabs { css }
import ../playing {
  bank_opening_pot, call_impossible, give_up, open_deal, open_game, read_scores, read_vault, rename,
  sign_up, tap_tiles, tiles_in,
}

with test_tabs

test "friends take turns, and each keeps their own score" {
  tab = open_game()
  tab.click("New game")
  tab.click("Add a friend")
  tab.click("Add a friend")
  tab.type("Player 3", "Bo")
  tab.click("Deal")
  give_up(tab)
  call_impossible(tab)
  tab.click("Pass to Bo")
  expect tab.texts(css(".scores [aria-current=true]")) == ["Bo 0"]
  expect tab.is_visible("Form 1 of 3") and tab.is_visible("Choose a password, Bo")
  bank_opening_pot(tab)
  tab.click("Pass to Ada")
  expect read_scores(tab) == "Ada 0, Bo 10" and tab.is_visible("Form 2 of 3")
}

test "a game with no names or a repeated one is refused, and canceling keeps the old game" {
  tab = open_game(players: ["Ada", "Bo"])
  tap_tiles(tab, "red goat")
  tab.click("New game")
  tab.type("Player 2", "ada")
  tab.click("Deal")
  expect tab.is_visible("Sorry, the username “ada” is already taken.")
  tab.type("Player 1", " ")
  tab.type("Player 2", "")
  tab.click("Deal")
  expect tab.has_text(css("dialog"), "Somebody has to play.")
  tab.click("Cancel")
  expect tiles_in(tab, ".password") == "red goat"
}

test "there's room for six players" {
  tab = open_game()
  tab.click("New game")
  for _ in 0..5 { tab.click("Add a friend") }
  expect not tab.is_visible("Add a friend")
}

test "a name with emoji that Rename accepted finds its line in a later game" {
  set_time_limit(120s)
  jess = "Jess 🎉🎉🎉🎉🎉"
  tab = open_deal(3, players: ["Guest"])
  bank_opening_pot(tab)
  rename(tab, "Guest", jess)
  sign_up(tab, ["Bo"])
  sign_up(tab, [jess])
  bank_opening_pot(tab)
  expect read_vault(tab) == "{jess} 10 20"
}

test "a space before a name isn't counted, and one that's too long is refused in Rename's words" {
  set_time_limit(120s)
  tab = open_game()
  sign_up(tab, [" Anna Magdalena"])
  expect read_scores(tab) == "Anna Magdalena 0"
  bank_opening_pot(tab)
  sign_up(tab, ["Fifteen letters"])
  expect tab.texts(css("dialog [role=alert]")) == ["A name can have at most 14 characters."]
  tab.click("Cancel")
  expect read_scores(tab) == "Anna Magdalena 10" and tab.is_visible("10 points banked")
}

test "both forms take a name of 14 characters whole and refuse one of 15, however it's written" {
  set_time_limit(120s)
  is_new_game = each(false, true)
  tab = open_game()
  var name = "Ada"
  for letter in ["a", "é", "名", "🎉", "𝒜"] {
    for (length, padding) in [(14, ""), (14, " \u{3000}"), (15, "")] {
      typed = padding + letter.repeat(length) + padding
      if is_new_game { sign_up(tab, [typed]) } else { rename(tab, name, typed) }
      if length == 14 {
        name = letter.repeat(14)
      } else {
        expect tab.texts(css("dialog [role=alert]")) == ["A name can have at most 14 characters."]
        tab.click("Cancel")
      }

      expect read_scores(tab) == "{name} 0" and tab.count(css("dialog")) == 0
    }
  }
}

test "an invisible copy of a name is refused, and an invisible name is a blank field" {
  set_time_limit(120s)
  tab = open_game(players: ["Ann", "Bo"])
  sign_up(tab, ["Bo", "Bo\u{200b}"])
  expect tab.count(css("dialog")) == 1 and tab.has_text(css("dialog"), "is already taken.")
  tab.type("Player 2", "\u{200b}")
  tab.click("Deal")
  expect read_scores(tab) == "Bo 0"
}
