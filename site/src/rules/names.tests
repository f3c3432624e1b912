// Unicode 17's Default_Ignorable_Code_Point, from DerivedCoreProperties.txt.
const ignorable_ranges: List<(Int, Int)> = [
  (0xad, 0xad), (0x34f, 0x34f), (0x61c, 0x61c), (0x115f, 0x1160), (0x17b4, 0x17b5),
  (0x180b, 0x180f), (0x200b, 0x200f), (0x202a, 0x202e), (0x2060, 0x206f), (0x3164, 0x3164),
  (0xfe00, 0xfe0f), (0xfeff, 0xfeff), (0xffa0, 0xffa0), (0xfff0, 0xfff8), (0x1bca0, 0x1bca3),
  (0x1d173, 0x1d17a), (0xe0000, 0xe0fff),
]

test "in neither form does any ignorable character make a name, or a different one" {
  for (first, last) in ignorable_ranges {
    for code in first..=last {
      unseen = "{Char(code)}"
      for blank in [unseen, "{unseen} {unseen}", unseen.repeat(15)] {
        expect read_new_name(blank, 0, ["Ann", "Zoé"]) fails :blank
        expect read_players([blank, "Zoé", blank], []) == ["Zoé"]
        expect read_players([blank], []) fails :nobody
      }

      for twin in ["{unseen}Zoé", "z{unseen}oé", "Zoé {unseen}", "Zoe{unseen}\u{301}"] {
        expect read_new_name(twin, 0, ["Ann", "Zoé"]) fails :taken(_)
        expect read_new_name("Zoé", 0, ["Ann", twin]) fails :taken(_)
        expect read_players(["Zoé", twin], []) fails :taken(_)
        expect read_players([twin], ["Zoé"]) == ["Zoé"]
      }
    }
  }
}

test "emoji that are made with ignorable characters are kept whole, and look-alikes differ" {
  // An astronaut, a red heart, a keycap, and Bo with a Cyrillic or a Greek letter.
  name = each("👩\u{200d}🚀", "❤\u{fe0f}", "1\u{fe0f}\u{20e3}", "B\u{43e}", "\u{392}o")
  expect read_new_name(name, 0, ["Ann", "Bo"]) == name
  expect read_players(["Bo", name], ["Bo"]) == ["Bo", name]
}
