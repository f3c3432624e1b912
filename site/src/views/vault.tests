import test_tabs { css, open_tab }
import ../playing {
  bank_opening_pot, bank_with, give_up, open_deal, open_game, read_vault, sign_up, start_again,
}

with test_tabs

test "the vault starts empty" {
  tab = open_tab("/")
  tab.click("Vault")
  expect tab.is_visible("Nothing yet. Bank a pot!")
}

test "banked points outlast giving up, a new game and a reload" {
  tab = open_game()
  bank_opening_pot(tab)
  tab.click("Next form")
  give_up(tab)
  sign_up(tab, ["ADA"])
  bank_opening_pot(tab)
  tab.reload()
  expect read_vault(tab) == "Ada 10 20"
}

test "the vault opens with the highest total first, and can be sorted by biggest pot" {
  set_time_limit(120s)
  tab = open_deal(3, players: ["Ann"])
  for form, site in ["Parkly", "Ministry of Forms", "Soup Weekly"] {
    if form > 0 { tab.click("Next form") }
    expect tab.texts(css(".window hgroup h2")) == [site]
    bank_opening_pot(tab)
  }

  start_again(tab, ["Bo"])
  bank_with(tab, "cgb cge")
  expect read_vault(tab) == "Ann 10 30 Bo 20 20"
  tab.click("Vault")
  for _ in 0..2 { tab.click("Biggest pot") }
  expect tab.texts(css("dialog tbody tr > :first-child")) == ["Bo", "Ann"]
}

test "a name that means something to JSON or JavaScript keeps its points" {
  set_time_limit(120s)
  tab = open_game(players: ["__proto__", `"\`, "1000"])
  for _ in 0..3 {
    bank_opening_pot(tab)
    tab.click(css(".outcome button"))
  }

  tab.reload()
  expect read_vault(tab) == `__proto__ 10 10 "\ 10 10 1000 10 10`
}
