// What's saved when storage is full, and what's read from a save that's damaged or old.
import json
import test_tabs { BrowserTab, css, open_tab, wait }
import ./playing {
  bank_opening_pot, give_up, hack_with, is_trying, open_game, open_save, read_vault, tap_tiles,
  tiles_in,
}

with test_tabs

test "points that are banked while storage is full are saved once there's room" {
  tab = open_game()
  tab.set_storage_full(true)
  bank_opening_pot(tab)
  expect read_vault(tab) == "Ada 10 10"
  tab.set_storage_full(false)
  tab.click("Next form")
  tab.reload()
  expect read_vault(tab) == "Ada 10 10"
}

test "points that are banked while storage is full don't need another move to be saved" {
  tab = open_game()
  tab.set_storage_full(true)
  bank_opening_pot(tab)
  tab.set_storage_full(false)
  wait(5s)
  tab.reload()
  expect read_vault(tab) == "Ada 10 10"
}

test "whenever storage fills, and for however long, it holds what's on show soon after there's room" {
  set_time_limit(120s)
  (fills_at, outage) = (each(0, 3, 4, 5), each(0s, 10m))
  first_tile = css(".rack li:first-child .piece")
  presses = [first_tile, first_tile, first_tile, "Bank it", "Next form", first_tile]
  tab = open_game()
  tab.set_frame_rate(1)
  for i, button in presses {
    if i == fills_at { tab.set_storage_full(true) }
    tab.click(button)
  }

  wait(outage)
  tab.set_storage_full(false)
  wait(5s)
  expect open_tab("/").screen() == tab.screen()
}

test "trying to save again neither nags nor overwrites what another tab has saved meanwhile" {
  tab = open_game()
  other = open_tab("/")
  tab.set_storage_full(true)
  tap_tiles(tab, "red goat")
  expect tab.has_text(css("body"), "couldn't be saved")
  tab.click("Dismiss")
  wait(10s)
  expect not tab.has_text(css("body"), "couldn't be saved")
  tab.set_storage_full(false)
  bank_opening_pot(other)
  saved = other.stored(:unsent, "save")
  wait(10s)
  expect other.stored(:unsent, "save") == saved
}

// Opens the page on a save in which Guest has banked 10 points, once `sound` has become `damaged`.
fn open_damaged(sound: Str, damaged: Str) -> BrowserTab {
  tab = open_game(players: ["Guest"])
  bank_opening_pot(tab)
  saved = tab.stored(:unsent, "save") else panic("nothing was saved")
  expect saved.contains(sound)
  tab.store(:unsent, "save", saved.replace(sound, damaged), is_heard: false)
  tab.reload()
  tab
}

test "one damaged account takes neither the other accounts nor the game with it" {
  tab = open_damaged(`"vault":{`, `"vault":{"Bo":{"total":-1,"best_pot":10},`)
  expect read_vault(tab) == "Bo 10 10 Guest 10 10"
  tab.click("Next form")
  bank_opening_pot(tab)
  tab.reload()
  expect read_vault(tab) == "Guest 10 20 Bo 10 10"
  expect (tab.stored(:unsent, "save.replaced") else "").contains(`"total":-1`)
}

test "a name that's saved twice doesn't empty the vault" {
  tab = open_damaged(`"vault":{`, `"vault":{"Bo":{"total":70},"Bo":{"total":5},`)
  expect read_vault(tab) == "Bo 0 70 Guest 10 10"
}

test "points outlast damage that leaves their own account readable" {
  set_time_limit(120s)
  (sound, damaged) =
    each((`"seed":`, `"seed"`), (`"vault":`, `"vaulx":`), (`"vault":`, `"vault":{},"vault":`))

  expect read_vault(open_damaged(sound, damaged)) == "Guest 10 10"
}

test "a total that's been deleted becomes the biggest pot" {
  expect read_vault(open_damaged(`"total":10,`, "")) == "Guest 10 10"
}

test "a save with no vault keeps its game, and starts a new vault" {
  tab = open_save(json.fill(`{"game": ?}`, Game(3, ["Ann"])))
  bank_opening_pot(tab)
  tab.reload()
  expect tiles_in(tab, ".banked-row") == "green cat, green goat, yellow bee"
  expect read_vault(tab) == "Ann 10 10"
}

test "a damaged game gives way to one that can be played, and the vault goes on" {
  tab = open_damaged(`"exchanges_left":2`, `"exchanges_left":3`)
  bank_opening_pot(tab)
  tab.reload()
  expect read_vault(tab) == "Guest 10 20"
}

test "a save that isn't JSON is set aside, whether or not an account was found in it" {
  (sound, broken, key) = each((`"seed":`, `"seed"`, "save.replaced"), ("}}}", "", "save.unread"))
  tab = open_damaged(sound, broken)
  damaged = tab.stored(:unsent, "save")
  bank_opening_pot(tab)
  expect tab.stored(:unsent, key) == damaged
}

// The build before hacking saved this. The goat form is open, and Guest has 10 in the vault.
const old_save: [u8] = embed "before_hacking.json"

fn open_old_save(stage: Str) -> BrowserTab {
  tab = open_tab("/")
  text = old_save.utf8_lossy().replace(`"stage":"open"`, `"stage":"` + stage + `"`)
  tab.store(:unsent, "save", text, is_heard: false)
  tab.reload()
  tab
}

test "a form that was given up in an older save stays finished" {
  tab = open_old_save("given_up")
  expect tab.is_visible("This would have worked") and tab.count(css(".briefing, .winners")) == 0
  tab.click("Pass to Bo")
  expect tab.is_visible("Give up") and read_vault(tab) == "Guest 10 10"
}

test "a form that's open in an older save carries on, and can be hacked" {
  tab = open_old_save("open")
  expect tiles_in(tab, ".password") == "green cat, green goat, red E"
  give_up(tab)
  expect is_trying(tab, "Bo")
  hack_with(tab, "green cat, yellow bee, green 2")
  tab.reload()
  expect read_vault(tab) == "Bo 20 20 Guest 10 10"
}
