import test_tabs { css, open_tab, wait }
import ../playing { give_up, open_deal, open_game, skip_to_last_form, tap_tiles, tiles_in }

with test_tabs

test "a friend who opens the link is dealt the same tiles" {
  tab = open_game()
  give_up(tab)
  tab.click("Next form")
  second_hand = tiles_in(tab, ".rack")
  give_up(tab)
  tab.click("Next form")
  give_up(tab)
  tab.click("Dare a friend")
  expect (tab.copied() else "").ends_with("/?deal=7")

  friend = open_tab("/?deal=7", browser: "friend")
  friend.click("Take the dare")
  expect friend.count(css(".dare")) == 0
  give_up(friend)
  friend.click("Next form")
  expect tiles_in(friend, ".rack") == second_hand
}

data RefusingCopier {}

RefusingCopier is Copier {
  fn write(self, _text: Str) -> Copier.write { :refused }
}

test "a link that the browser won't copy is shown, and stays" with Copier = RefusingCopier {} {
  set_time_limit(120s)
  tab = open_deal(3, players: ["Ann"])
  skip_to_last_form(tab)
  give_up(tab)
  tab.click("Dare a friend")
  for pause in [0s, 10s] {
    wait(pause)
    expect tab.texts(css(".toast")) == ["Send them this link: https://page.test/?deal=3 ×"]
  }
}

test "a dare that's declined or garbled leaves the game alone" {
  tab = open_game()
  tap_tiles(tab, "red goat")
  tab.visit("/?deal=12")
  tab.click("No thanks")
  tab.visit("/?deal=goat")
  expect tab.count(css(".dare")) == 0 and tiles_in(tab, ".password") == "red goat"
}

test "a dare is offered just for the deals from 0 to 999,999" {
  (deal, is_offered) = each(("0", true), ("999999", true), ("1000000", false), ("-1", false))
  expect open_tab("/?deal={deal}").texts(css(".dare strong"))
    == if is_offered { ["You've been dared to play deal {deal}."] } else { [] }
}
