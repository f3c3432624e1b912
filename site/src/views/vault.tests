import json
import test_tabs { BrowserTab, css, open_tab, wait }
import ../playing {
  bank_opening_pot, bank_with, fall_behind, give_up, open_deal, open_game, open_save, read_vault,
  sign_up, start_again, tap_tiles, tiles_in,
}
import ../rules/game { Game }

with test_tabs

test "the vault starts empty" {
  tab = open_tab("/")
  tab.click("Vault")
  expect tab.is_visible("Nothing yet. Bank a pot!")
}

test "banked points outlast giving up, a new game and a reload" {
  tab = open_game()
  bank_opening_pot(tab)
  tab.click("Next form")
  give_up(tab)
  sign_up(tab, ["ADA"])
  bank_opening_pot(tab)
  tab.reload()
  expect read_vault(tab) == "Ada 10 20"
}

test "the vault opens with the highest total first, and can be sorted by biggest pot" {
  set_time_limit(120s)
  tab = open_deal(3, players: ["Ann"])
  for form, site in ["Parkly", "Ministry of Forms", "Soup Weekly"] {
    if form > 0 { tab.click("Next form") }
    expect tab.texts(css(".window hgroup h2")) == [site]
    bank_opening_pot(tab)
  }

  start_again(tab, ["Bo"])
  bank_with(tab, "cgb cge")
  expect read_vault(tab) == "Ann 10 30 Bo 20 20"
  tab.click("Vault")
  for _ in 0..2 { tab.click("Biggest pot") }
  expect tab.texts(css("dialog tbody tr > :first-child")) == ["Bo", "Ann"]
}

test "a tab that hasn't heard of another's banking neither erases it nor banks it again" {
  button = each("Bank it", "One more")
  tab = open_game()
  tap_tiles(tab, "red goat, blue 4, green 7")
  other = open_game(browser: "other")
  bank_opening_pot(other)
  fall_behind(tab, other)
  tab.click(button)
  tab.reload()
  expect read_vault(tab) == "Ada 10 10"
}

test "a tab that hasn't heard of another's banking can deal again without erasing it" {
  set_time_limit(120s)
  buttons: List<Text> = each(["Next form"], ["Take the dare"], ["New game", "Deal"])
  tab = open_game()
  tab.visit("/?deal=12")
  give_up(tab)
  other = open_game(players: ["Bo"], browser: "other")
  bank_opening_pot(other)
  fall_behind(tab, other)
  for button in buttons { tab.click(button) }
  tab.click(buttons[buttons.size - 1])  // The first press only brought the tab up to date.
  tab.reload()
  expect tab.is_visible("Give up")
  expect read_vault(tab) == "Bo 10 10"
}

test "a name that means something to JSON or JavaScript keeps its points" {
  set_time_limit(120s)
  tab = open_game(players: ["__proto__", `"\`, "1000"])
  for _ in 0..3 {
    bank_opening_pot(tab)
    tab.click(css(".outcome button"))
  }

  tab.reload()
  expect read_vault(tab) == `__proto__ 10 10 "\ 10 10 1000 10 10`
}

test "points that are banked while storage is full are saved once there's room" {
  tab = open_game()
  tab.set_storage_full(true)
  bank_opening_pot(tab)
  expect read_vault(tab) == "Ada 10 10"
  tab.set_storage_full(false)
  tab.click("Next form")
  tab.reload()
  expect read_vault(tab) == "Ada 10 10"
}

test "points that are banked while storage is full don't need another move to be saved" {
  tab = open_game()
  tab.set_storage_full(true)
  bank_opening_pot(tab)
  tab.set_storage_full(false)
  wait(5s)
  tab.reload()
  expect read_vault(tab) == "Ada 10 10"
}

// Opens the page on a save in which Guest has banked 10 points, once `sound` has become `damaged`.
fn open_damaged(sound: Str, damaged: Str) -> BrowserTab {
  tab = open_game(players: ["Guest"])
  bank_opening_pot(tab)
  saved = tab.stored(:unsent, "save") else panic("nothing was saved")
  expect saved.contains(sound)
  tab.store(:unsent, "save", saved.replace(sound, damaged), is_heard: false)
  tab.reload()
  tab
}

test "one damaged account takes neither the other accounts nor the game with it" {
  tab = open_damaged(`"vault":{`, `"vault":{"Bo":{"total":-1,"best_pot":10},`)
  expect read_vault(tab) == "Bo 10 10 Guest 10 10"
  tab.click("Next form")
  bank_opening_pot(tab)
  tab.reload()
  expect read_vault(tab) == "Guest 10 20 Bo 10 10"
  expect (tab.stored(:unsent, "save.replaced") else "").contains(`"total":-1`)
}

test "a name that's saved twice doesn't empty the vault" {
  tab = open_damaged(`"vault":{`, `"vault":{"Bo":{"total":70},"Bo":{"total":5},`)
  expect read_vault(tab) == "Bo 0 70 Guest 10 10"
}

test "points outlast damage that leaves their own account readable" {
  set_time_limit(120s)
  (sound, damaged) =
    each((`"seed":`, `"seed"`), (`"vault":`, `"vaulx":`), (`"vault":`, `"vault":{},"vault":`))

  expect read_vault(open_damaged(sound, damaged)) == "Guest 10 10"
}

test "a total that's been deleted becomes the biggest pot" {
  expect read_vault(open_damaged(`"total":10,`, "")) == "Guest 10 10"
}

test "a save with no vault keeps its game, and starts a new vault" {
  tab = open_save(json.fill(`{"game": ?}`, Game(3, ["Ann"])))
  bank_opening_pot(tab)
  tab.reload()
  expect tiles_in(tab, ".banked-row") == "green cat, green goat, yellow bee"
  expect read_vault(tab) == "Ann 10 10"
}

test "a damaged game gives way to one that can be played, and the vault goes on" {
  tab = open_damaged(`"exchanges_left":2`, `"exchanges_left":3`)
  bank_opening_pot(tab)
  tab.reload()
  expect read_vault(tab) == "Guest 10 20"
}

test "a save that isn't JSON is set aside, whether or not an account was found in it" {
  (sound, broken, key) = each((`"seed":`, `"seed"`, "save.replaced"), ("}}}", "", "save.unread"))
  tab = open_damaged(sound, broken)
  damaged = tab.stored(:unsent, "save")
  bank_opening_pot(tab)
  expect tab.stored(:unsent, key) == damaged
}
