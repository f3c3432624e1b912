// Reads the players' names from the form that starts a game.
import unicode
import ./game { Players }

pub type NameProblem = nobody | repeated(name: Text)

// Blank fields are skipped. A name in `known` keeps its old spelling, so that "ada" finds the
// points that "Ada" banked.
pub fn read_players(fields: [Text], known: [Text]) -> Players {
  // No two players share an account, and nobody who has one is given a second.
  claim if succeeds {
    every i in 0..result.size {
      every j in 0..i { not is_same(result[j], result[i]) }
    }
  }

  claim if succeeds {
    every player in result {
      known.has(player) or every name in known { not is_same(name, player) }
    }
  }

  var players = List<Text>()
  for field in fields {
    typed = unicode.trim(field)
    if typed.is_empty() { continue }
    if players.any(name => is_same(name, typed)) { fail NameProblem.repeated(typed) }
    players.push(known.first_where(name => is_same(name, typed)) else typed)
  }

  Players.of(players) else fail NameProblem.nobody
}

fn is_same(one: Str, other: Str) -> Bool { unicode.name_key(one) == unicode.name_key(other) }

expect read_players([" ada ", "", "Bo"], ["Ada"]) == ["Ada", "Bo"]
expect read_players(["Émile", "émile"], []) fails :repeated("émile")
expect read_players([" "], []) fails :nobody
