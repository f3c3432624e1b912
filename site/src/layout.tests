// What's in sight in each size of window. site/layout.css lists the layouts.
import test_tabs { BrowserTab, css }
import ./playing {
  call_impossible, draw_with, give_up, is_in_sight, nine_draws, open_deal, open_goat_form,
  seven_draws, trade, type_row,
}

with test_tabs

const pot_and_buttons = ".pot, .stakes button"

fn covers_a_tile(tab: BrowserTab, selector: Str) -> Bool {
  cover = tab.bounding_box(css(selector))
  tab.bounding_boxes(css(".piece")).any(tile => tile.overlaps(cover))
}

test "on a phone, the tiles and the pot are in sight while a row breaks three of eight requirements" {
  set_time_limit(120s)
  tab = open_deal(3)
  tab.set_reduced_motion(true)
  tab.resize(390, 760)
  draw_with(tab, seven_draws)
  tab.click("Clear")
  type_row(tab, "cge9")
  expect tab.texts(css(".tally, .pot")) == ["5 of 8 met", "1,920"]
  expect is_in_sight(tab, ".piece, .pot", 760) and not covers_a_tile(tab, ".stakes")
  panel = tab.bounding_box(css(".stakes"))
  expect tab.bounding_boxes(css(".complaint")).count(box => box.y + box.height <= panel.y) == 3

  // The phone is turned on its side.
  tab.resize(760, 390)
  expect is_in_sight(tab, ".pot", 390) and not covers_a_tile(tab, ".amount")
}

test "on a phone, the tiles and the prize are in sight in a try at eight requirements" {
  set_time_limit(120s)
  names: List<Text> = each(["Ann", "Bo", "Cy"], List.filled_by(6, i => "Anna Magdalen{i}"))
  tab = open_deal(3, players: names)
  tab.set_reduced_motion(true)
  tab.resize(390, 760)
  draw_with(tab, seven_draws)
  give_up(tab)
  for _ in 2..names.size { call_impossible(tab) }
  type_row(tab, "cge9")
  expect tab.texts(css(".pot")) == ["960"]
  expect is_in_sight(tab, ".briefing, .piece, .pot", 760) and not covers_a_tile(tab, ".stakes")
  expect not tab.overflows_horizontally(css("html"))
}

test "in a small laptop's window, the pot or prize and its buttons are in sight, beside every tile" {
  set_time_limit(120s)
  (width, height) = each((1366, 625), (1280, 600), (1366, 560), (1366, 650))
  tab = open_deal(3)
  tab.set_reduced_motion(true)
  tab.resize(width, height)
  type_row(tab, "cgb")
  expect is_in_sight(tab, pot_and_buttons, height) and is_in_sight(tab, ".piece", height)
  expect not covers_a_tile(tab, ".stakes")
  give_up(tab)
  expect tab.is_visible("The prize") and is_in_sight(tab, pot_and_buttons, height)
  expect not covers_a_tile(tab, ".stakes")
}

test "on a phone, the message after an exchange can be read, and covers neither pot nor tiles" {
  set_time_limit(120s)
  tab = open_goat_form()
  tab.set_reduced_motion(true)
  tab.resize(390, 760)
  trade(tab, 2, "green cat", "a letter")
  expect tab.is_visible("You traded the green cat for the green H.")
  expect is_in_sight(tab, ".toast", 760) and is_in_sight(tab, pot_and_buttons, 760)
  expect not tab.bounding_box(css(".toast")).overlaps(tab.bounding_box(css(".stakes")))
  expect not covers_a_tile(tab, ".toast")
}

// Says what's out of sight or under a message, of all that has to be seen in a window of this size.
fn hidden_in(tab: BrowserTab, width: Int, height: Int) -> List<Text> {
  messages = tab.bounding_boxes(css(".toast, #notices p"))
  needed: List<Text> = if height >= 560 { [".pot", ".stakes button"] } else { [".pot"] }
  needed
    .filter(selector => {
      not is_in_sight(tab, selector, height)
        or tab.bounding_boxes(css(selector)).any(box => messages.any(it => it.overlaps(box)))
    })
    .map(selector => "{selector} at {width} by {height}")
}

test "in any window, however full or far scrolled, the pot is in sight with no message over it" {
  set_time_limit(240s)
  (is_full, is_try) = (each(false, true), each(false, true))
  names: List<Text> = if is_full { List.filled_by(6, i => "Anna Magdalen{i}") } else { ["A", "B"] }
  tab = open_deal(3, players: names)
  tab.set_reduced_motion(true)
  if is_full {
    draw_with(tab, nine_draws)
    tab.click("Clear")
    tab.visit("/?deal=12")
  }

  tab.set_storage_full(true)
  trade(tab, 2, "green cat", "a letter")
  trade(tab, 1, "red E", "a letter")
  if is_try { give_up(tab) }
  var hidden = List<Text>()
  for width in [320, 390, 700, 896, 897, 1100, 1366] {
    for height in [320, 543, 544, 560, 650, 735, 736, 800, 900, 1100] {
      tab.resize(width, height)
      for distance in [9999.0, -9999.0] {
        tab.scroll_by(css("html"), 0.0, distance)
        hidden.append(hidden_in(tab, width, height))
      }
    }
  }

  expect tab.count(css(".toast")) == 2 and tab.count(css("#notices p")) == 1
  expect hidden == []
}

test "each of seven tiles and ten requirements can be scrolled clear of the pot" {
  set_time_limit(120s)
  tab = open_deal(3)
  tab.set_reduced_motion(true)
  draw_with(tab, nine_draws)
  for (width, height) in [(390, 560), (896, 560), (897, 560), (1366, 625), (1366, 736)] {
    tab.resize(width, height)
    tab.scroll_by(css("html"), 0.0, -9999.0)
    var reached = Set<Int>()
    for _ in 0..8 {
      panel = tab.bounding_box(css(".stakes"))
      for i, box in tab.bounding_boxes(css(".piece, .checklist li")) {
        is_inside = box.y >= 0.0 and box.y + box.height <= F64(height)
        if is_inside and not box.overlaps(panel) { reached.add(i) }
      }

      tab.scroll_by(css("html"), 0.0, 150.0)
    }

    expect reached.size == 17
  }
}
