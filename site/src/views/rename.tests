import test_tabs { css, open_tab }
import ../playing {
  bank_opening_pot, bank_with, call_impossible, draw_with, give_up, hack_with, is_in_sight,
  open_deal, open_goat_form, read_results, read_scores, read_vault, rename, sign_up, start_again,
  tap_tiles, tiles_in,
}

with test_tabs

test "a guest who takes a name keeps their points, and banks under it from then on" {
  set_time_limit(120s)
  tab = open_deal(3, players: ["Guest"])
  bank_opening_pot(tab)
  rename(tab, "Guest", " Dee ")
  expect read_scores(tab) == "Dee 10" and read_vault(tab) == "Dee 10 10"
  tab.click("Next form")
  expect tab.is_visible("Choose a password, Dee")
  bank_opening_pot(tab)
  tab.reload()
  expect read_vault(tab) == "Dee 10 20"
}

test "a name can be typed over with just the keyboard, and the round is left as it was" {
  set_time_limit(120s)
  tab = open_deal(3, players: ["Kaet", "Bo"])
  draw_with(tab, "cgb")
  (demands, rack) = (tab.texts(css(".demand")), tiles_in(tab, ".rack"))
  for _ in 0..40 {
    if not tab.is_focused("Rename Kaet") { tab.press("shift+tab") }
  }

  tab.press(each("enter", "space"))
  expect tab.value("New name") == "Kaet"

  // K and E are also the keys of two of her tiles.
  for key in ["shift+k", "a", "t", "e", "enter"] { tab.press(key) }
  expect tab.count(css("dialog")) == 0 and tab.is_focused("Rename Kate")
  expect tab.is_visible("Choose a password, Kate")
  expect tab.texts(css(".scores [aria-current=true]")) == ["Kate 0"]
  expect tiles_in(tab, ".password") == "green cat, green goat, yellow bee"
  expect tiles_in(tab, ".rack") == rack and tab.texts(css(".demand")) == demands
  expect demands.size == 2 and tab.texts(css(".pot")) == ["20"]
  expect tab.is_visible("Exchange (2 left)") and read_vault(tab) == ""
}

test "friends can be renamed in the middle of a try" {
  set_time_limit(120s)
  tab = open_goat_form()
  give_up(tab)
  call_impossible(tab)
  tap_tiles(tab, "green cat")
  rename(tab, "Bo", "Bob")
  rename(tab, "Cy", "Cyd")
  expect tab.is_visible("Cyd's try.") and tab.has_text(css(".briefing"), "Bob says it's impossible")
  expect tiles_in(tab, ".password") == "green cat"
  hack_with(tab, "yellow bee, green 2")
  expect tab.is_visible("Cyd wins 20 for hacking it.") and tab.is_visible("Pass to Bob")
  expect read_vault(tab) == "Cyd 20 20"

  // A prize that has been paid goes with the name, and isn't paid again.
  rename(tab, "Cyd", "Sid")
  expect tab.is_visible("Sid found an answer") and tab.is_visible("Sid wins 20 for hacking it.")
  expect read_scores(tab) == "Ann 0, Bob 0, Sid 20" and read_vault(tab) == "Sid 20 20"
}

test "a refusal says why and keeps the form open, and neither it nor leaving changes anything" {
  set_time_limit(120s)
  tab = open_deal(3, players: ["Ann", "Bo"])
  saved = tab.stored(:unsent, "save")
  tab.click("Rename Ann")
  for (typed, reason) in [
    ("   ", "A name can't be blank. Even we draw the line somewhere."),
    ("bo", "Sorry, the username “bo” is already taken."),
    ("Anna Magdalenas", "A name can have at most 14 characters."),
  ] {
    tab.type("New name", typed)
    tab.click("Rename")
    expect tab.texts(css("dialog [role=alert]")) == [reason]
  }

  tab.type("New name", "Annie")
  if each(false, true) { tab.click("Cancel") } else { tab.press("escape") }
  expect tab.count(css("dialog")) == 0 and read_scores(tab) == "Ann 0, Bo 0"
  expect tab.stored(:unsent, "save") == saved

  tab.click("Rename Bo")
  expect tab.value("New name") == "Bo" and tab.count(css("dialog [role=alert]")) == 0
  tab.type("New name", " Anna Magdalena ")
  tab.click("Rename")
  expect read_scores(tab) == "Ann 0, Anna Magdalena 0"
}

test "a player can change just their capitals, and other tabs show it" {
  set_time_limit(120s)
  tab = open_deal(3, players: ["ann"])
  bank_opening_pot(tab)
  already_open = open_tab("/")
  rename(tab, "ann", "Ann")
  for each_tab in [tab, already_open, open_tab("/")] {
    expect read_scores(each_tab) == "Ann 10" and read_vault(each_tab) == "Ann 10 10"
  }
}

test "a rename at the results shows in them, and in the next game or a dare" {
  set_time_limit(120s)
  tab = open_deal(3, players: ["Ann", "Bo"])
  tab.visit("/?deal=12")
  for turn in 0..6 {
    bank_opening_pot(tab)
    if turn < 5 { tab.click(css(".outcome button")) }
  }

  expect tab.is_visible("Ann and Bo tie!")
  rename(tab, "Bo", "Bob")
  expect tab.is_visible("Ann and Bob tie!")
  expect read_results(tab) == "Ann 10 10 10 0 30 Bob 10 10 10 0 30"
  expect read_vault(tab) == "Ann 10 30 Bob 10 30"
  tab.click(each("Play again", "Take the dare"))
  expect read_scores(tab) == "Ann 0, Bob 0"
}

test "on a phone, each of six long names can be tapped, and the form fits" {
  set_time_limit(120s)
  stem = each("Wilhelminaaaa", "W".repeat(13))
  names = List.filled_by(6, i => stem + "ABCDEF"[i..i + 1])
  tab = open_deal(3, players: names)
  tab.set_reduced_motion(true)
  tab.resize(390, 760)
  expect is_in_sight(tab, ".scores li", 760) and not tab.overflows_horizontally(css("html"))
  for seat, name in names {
    tab.tap("Rename {name}")
    expect tab.value("New name") == name
    tab.type("New name", names[(seat + 1) % 6])
    tab.tap("Rename")
    expect tab.has_text(css("dialog"), "is already taken.")
    form = tab.bounding_box(css("dialog"))
    expect form.x >= 0.0 and form.x + form.width <= 390.0 and is_in_sight(tab, "dialog", 760)
    expect not tab.overflows_horizontally(css("dialog"))
    expect not tab.overflows_horizontally(css("html"))
    tab.tap("Cancel")
  }
}

test "a name of 14 emoji, which are wider than any letter, doesn't make a phone scroll sideways" {
  set_time_limit(120s)
  tab = open_deal(3, players: ["Ann"])
  tab.resize(390, 760)
  rename(tab, "Ann", "🐐".repeat(14))
  expect read_scores(tab) == "{"🐐".repeat(14)} 0" and not tab.overflows_horizontally(css("html"))
}

test "a mistyped player who takes back a name from an earlier game is warned, and keeps both lots" {
  set_time_limit(120s)
  tab = open_deal(3, players: ["Kate"])
  bank_with(tab, "cgb cge")
  sign_up(tab, ["Kaet"])
  bank_opening_pot(tab)
  expect read_vault(tab) == "Kate 20 20 Kaet 10 10"

  tab.click("Rename Kaet")
  expect tab.count(css("dialog [role=status]")) == 0
  tab.type("New name", " KATE")
  expect tab.texts(css("dialog [role=status]"))
    == ["Kate is already in the vault. Your points from this game will be added to that line."]
  tab.click("Rename")
  tab.reload()
  expect read_scores(tab) == "KATE 10" and read_vault(tab) == "KATE 20 30"
}

test "someone who plays in a friend's seat takes this game's points, and leaves the friend's" {
  set_time_limit(120s)
  tab = open_deal(3, players: ["Bo"])
  bank_with(tab, "cgb cge")
  tab.click("Next form")
  bank_opening_pot(tab)
  start_again(tab, ["Bo"])
  bank_with(tab, "cgb cge cb2")
  tab.click("Rename Bo")
  tab.type("New name", "BO")
  expect tab.count(css("dialog [role=status]")) == 0
  tab.type("New name", "Cy")
  expect tab.texts(css("dialog [role=status]"))
    == ["30 points will stay under Bo, from earlier games."]
  tab.click("Rename")
  for _ in 0..2 {
    expect read_scores(tab) == "Cy 40" and read_vault(tab) == "Cy 40 40 Bo 20 30"
    tab.reload()
  }
}

test "the form can say both whose line will be joined and what will stay behind" {
  set_time_limit(120s)
  tab = open_deal(3, players: ["Kate"])
  bank_opening_pot(tab)
  start_again(tab, ["Bo"])
  bank_with(tab, "cgb cge")
  start_again(tab, ["Bo"])
  bank_with(tab, "cgb cge cb2")
  tab.click("Rename Bo")
  tab.type("New name", "kate")
  expect tab.texts(css("dialog [role=status]")) == [
    "Kate is already in the vault. Your points from this game will be added to that line.",
    "20 points will stay under Bo, from earlier games.",
  ]
  tab.click("Rename")
  expect read_vault(tab) == "kate 40 50 Bo 20 20"
  tab.reload()
  expect read_vault(tab) == "kate 40 50 Bo 20 20"
}

test "a player who takes a name in the vault can give it back, even after a reload" {
  set_time_limit(120s)
  tab = open_deal(3, players: ["Kate"])
  bank_opening_pot(tab)
  tab.click("Next form")
  bank_opening_pot(tab)
  start_again(tab, ["Kaet"])
  bank_with(tab, "cgb cge")
  tab.click("Rename Kaet")
  tab.type("New name", "Kate")
  expect tab.has_text(css("dialog"), "Kate is already in the vault.")
  tab.click("Rename")
  expect read_vault(tab) == "Kate 20 40"
  tab.reload()
  rename(tab, "Kate", "Kaet")
  expect read_vault(tab) == "Kate 10 20 Kaet 20 20"
}

test "friends who swap names swap just this game's points, and capitals respell a whole line" {
  set_time_limit(120s)
  tab = open_deal(3, players: ["Ann"])
  bank_opening_pot(tab)
  start_again(tab, ["Ann", "Bo"])
  draw_with(tab, "cgb cge")
  give_up(tab)
  hack_with(tab, "green cat, yellow bee, green 2")
  for (name, typed) in [("Ann", "X"), ("Bo", "Ann"), ("X", "Bo")] { rename(tab, name, typed) }
  expect read_scores(tab) == "Bo 0, Ann 20" and read_vault(tab) == "Ann 20 30"
  rename(tab, "Ann", "ANN")
  expect read_vault(tab) == "ANN 20 30"
}

test "a name that can't be seen is blank, and an unseen character doesn't make a new name" {
  set_time_limit(120s)
  tab = open_deal(3, players: ["Ann", "Bo"])
  for (typed, reason) in [
    ("\u{200b}", "can't be blank"),
    ("\u{3164}", "can't be blank"),
    ("Bo\u{200b}", "is already taken"),
    ("B\u{ad}o", "is already taken"),
  ] {
    rename(tab, "Ann", typed)
    expect tab.count(css("dialog")) == 1 and tab.has_text(css("dialog [role=alert]"), reason)
    tab.click("Cancel")
  }

  astronaut = "\u{1f469}\u{200d}\u{1f680}"
  rename(tab, "Ann", astronaut)
  expect read_scores(tab) == "{astronaut} 0, Bo 0"
}
