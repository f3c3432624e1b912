import json
import test_tabs { BrowserTab, css, open_tab }
import ../rules/game { Game }

with test_tabs

fn fits(tab: BrowserTab, container: Str) -> Bool {
  frame = tab.bounding_box(css(container))
  cells = tab.bounding_boxes(css("{container} th, {container} td"))
  cells.all(cell => cell.x + cell.width <= frame.x + frame.width)
    and not tab.overflows_horizontally(css("html"))
}

test "every column of the results and the vault is in sight, whatever the name and the points" {
  set_time_limit(120s)
  name = each("Al", "Anna Magdalena", "W".repeat(14), "鑫".repeat(14))
  pot = each(10, 87_480)  // The larger is two doubles and seven triples.
  game = json.encode(Game(1, [name]))
    .replace(`"earlier":[]`, `"earlier":[POT,POT]`)
    .replace(`"pot":10,"stage":"open"`, `"pot":POT,"stage":"banked"`)
  save = `{"game": GAME, "vault": {"NAME": {"total": POT0, "best_pot": POT}}}`
  tab = open_tab("/")
  tab.set_reduced_motion(true)
  tab.store(
    :unsent,
    "save",
    save.replace("GAME", game).replace("NAME", name).replace("POT", "{pot}"),
  )
  for width in [360, 560, 900, 1280] {
    tab.resize(width, 700)
    expect fits(tab, ".results")
    tab.click("Vault")
    expect fits(tab, "dialog")
    tab.click("Close")
  }
}

test "so is every column of a game with friends, which has one for hacks" {
  set_time_limit(120s)
  name = each("Al", "Anna Magdalena", "W".repeat(14), "鑫".repeat(14))
  game = json.encode(Game(1, [name, "Bo"]))
    .replace(`"earlier":[]`, `"earlier":[POT,POT,POT,POT,POT]`)
    .replace(`"earlier_hacks":[]`, `"earlier_hacks":[POT,POT]`)
    .replace(`"pot":10,"stage":"open"`, `"pot":POT,"stage":"banked"`)
  tab = open_tab("/")
  tab.set_reduced_motion(true)
  tab.store(:unsent, "save", `{"game": GAME}`.replace("GAME", game).replace("POT", "87480"))
  expect tab.texts(css("tbody td:last-child")) == ["349,920", "349,920"]
  for width in [360, 390, 560, 900, 1280] {
    tab.resize(width, 700)
    expect fits(tab, ".results")
  }
}
