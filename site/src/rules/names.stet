// Reads the players' names from the forms that start a game and rename a player.
import unicode
import ./game { Players }

pub const max_name_length = 14

// New game skips a blank field, and so finds `nobody` where Rename finds a `blank`.
pub type NameProblem = nobody | blank | too_long | taken(name: Text)

// Blank fields are skipped. A name in `known` keeps its old spelling, so that "ada" finds the
// points that "Ada" banked.
pub fn read_players(fields: [Text], known: [Text]) -> Players {
  // No two players share an account, and nobody who has one is given a second.
  claim if succeeds {
    every i in 0..result.size {
      every j in 0..i { not is_same(result[j], result[i]) }
    }
  }

  claim if succeeds {
    every player in result {
      known.has(player) or every name in known { not is_same(name, player) }
    }
  }

  // Everyone who was named plays, in the order that they were named.
  claim if succeeds and names_in(fields) returns named {
    result.size == named.size
      and every i in 0..named.size { result[i] == named[i] or is_same(result[i], named[i]) }
  }

  // A name that's too long is refused, as it is in a rename.
  claim if succeeds and names_in(fields) returns named {
    every name in named { name.char_count() <= 14 }
  }

  // From one to six different names that aren't too long are always accepted.
  claim if fails and names_in(fields) returns named {
    not 1 <= named.size <= 6 or any i in 0..named.size {
      named[i].char_count() > 14 or any j in 0..i { is_same(named[j], named[i]) }
    }
  }

  var players = List<Text>()
  names = names_in(fields)
  if names.any(is_too_long) { fail NameProblem.too_long }
  for at, typed in names {
    invariant players.size == at
      and every i in 0..at { players[i] == names[i] or is_same(players[i], names[i]) }

    if players.any(name => is_same(name, typed)) { fail NameProblem.taken(typed) }

    // An older vault may have two lines for one name, and then the one that was typed is meant.
    players.push(
      if known.has(typed) {
        typed
      } else {
        known.first_where(name => is_same(name, typed)) else typed
      }
    )
  }

  Players.of(players) else fail NameProblem.nobody
}

fn names_in(fields: [Text]) -> List<Text> {
  fields.map(field => Text(unicode.trim(field))).filter(name => not is_blank(name))
}

// The name keeps the capitals that were typed, so that a player can correct them.
pub fn read_new_name(typed: Str, seat: Size, players: [Text]) -> Text {
  claim succeeds == is_allowed(unicode.trim(typed), seat, players)
  claim if succeeds { result == unicode.trim(typed) }

  name = unicode.trim(typed)
  if is_blank(name) { fail NameProblem.blank }
  if is_too_long(name) { fail NameProblem.too_long }
  for other, player in players {
    if other != seat and is_same(player, name) { fail NameProblem.taken(name) }
  }

  name
}

// A new name isn't blank, has at most 14 characters, and isn't another player's.
pub spec fn is_allowed(name: Str, seat: Size, players: [Text]) -> Bool {
  not is_blank(name)
    and name.char_count() <= 14
    and every other in 0..players.size { other == seat or not is_same(players[other], name) }
}

fn is_too_long(name: Str) -> Bool { name.char_count() > max_name_length }

pub fn is_blank(name: Str) -> Bool { key_of(name).is_empty() }

pub fn is_same(one: Str, other: Str) -> Bool { key_of(one) == key_of(other) }

// What counts in a name. Characters that can't be seen stay in the name itself, for emoji's sake.
fn key_of(name: Str) -> Text {
  var seen = ""
  for char in name.chars {
    if not unicode.is_default_ignorable(char) { seen.push_char(char) }
  }

  unicode.name_key(seen)
}

expect read_players([" ada ", "", "Bo"], ["Ada"]) == ["Ada", "Bo"]
expect read_players(["Émile", "émile"], []) fails :taken("émile")
expect read_players([" "], []) fails :nobody
expect read_players(["Ann", "Fifteen letters"], []) fails :too_long
expect read_players(["Bo"], ["Bo\u{200b}", "Bo"]) == ["Bo"]

expect read_new_name(" Dee\u{a0}", 0, ["Guest"]) == "Dee"
expect read_new_name("Ann", 0, ["ann", "Bo"]) == "Ann"
expect read_new_name(" {"é".repeat(14)} ", 0, ["Ann"]) == "é".repeat(14)
expect read_new_name("a".repeat(15), 0, ["Ann"]) fails :too_long
expect read_new_name(each("", "   ", "\u{3000}"), 0, ["Ann"]) fails :blank
expect read_new_name(" bo ", 0, ["Ann", "Bo"]) fails :taken("bo")
expect read_new_name("ÉMILE", 1, ["Émile", "Bo"]) fails :taken("ÉMILE")
