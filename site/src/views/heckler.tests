import test_tabs { BrowserTab, css }
import ../playing { give_up, hack_with, open_game, open_goat_form, tap_tiles }

with test_tabs

test "the padlock talks a new player through the first draw" {
  tab = open_game()
  expect tab.has_text(css(".heckler"), "put any three tiles in the box")
  tap_tiles(tab, "red goat, blue 4, red A")
  expect tab.has_text(css(".heckler"), "double the pot")
  tab.click("One more")
  expect tab.attribute(css(".padlock"), "aria-label") == "A smug padlock"
}

fn reaction_in(tab: BrowserTab) -> Text {
  "{tab.attribute(css(".padlock"), "aria-label") else "?"}: {tab.texts(css(".heckler p")).join("")}"
}

test "the padlock is smug in a try, gloats at a miss, and is beaten by a hack" {
  set_time_limit(120s)
  tab = open_goat_form()
  give_up(tab)
  expect reaction_in(tab)
    == "A smug padlock: You're not the account holder. You'll get no hints from me."
  hack_with(tab, "green cat")
  expect reaction_in(tab) == "A gloating padlock: Nice try. This incident will be reported."
  tab.click("Let Cy try")
  hack_with(tab, "green cat, yellow bee, green 2")
  expect reaction_in(tab) == "A beaten padlock: We take your security very seriously. Took."
}
