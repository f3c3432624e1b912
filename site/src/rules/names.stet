// Reads the players' names from the form that starts a game.
import unicode
import ./game { Players }

pub type NameProblem = nobody | repeated(name: Text)

// Blank fields are skipped. A name in `known` keeps its old spelling, so that "ada" finds the
// points that "Ada" banked.
pub fn read_players(fields: [Text], known: [Text]) -> Players {
  // No two players share an account, and nobody who has one is given a second.
  claim if succeeds {
    every i in 0..result.size {
      every j in 0..i { not is_same(result[j], result[i]) }
    }
  }

  claim if succeeds {
    every player in result {
      known.has(player) or every name in known { not is_same(name, player) }
    }
  }

  // Everyone who was named plays, in the order that they were named.
  claim if succeeds and names_in(fields) returns named {
    result.size == named.size
      and every i in 0..named.size { result[i] == named[i] or is_same(result[i], named[i]) }
  }

  // From one to six different names are always accepted.
  claim if fails and names_in(fields) returns named {
    not 1 <= named.size <= 6 or any i in 0..named.size {
      any j in 0..i { is_same(named[j], named[i]) }
    }
  }

  var players = List<Text>()
  names = names_in(fields)
  for at, typed in names {
    invariant players.size == at
      and every i in 0..at { players[i] == names[i] or is_same(players[i], names[i]) }

    if players.any(name => is_same(name, typed)) { fail NameProblem.repeated(typed) }
    players.push(known.first_where(name => is_same(name, typed)) else typed)
  }

  Players.of(players) else fail NameProblem.nobody
}

fn names_in(fields: [Text]) -> List<Text> {
  fields.map(field => Text(unicode.trim(field))).filter(name => not name.is_empty())
}

fn is_same(one: Str, other: Str) -> Bool { unicode.name_key(one) == unicode.name_key(other) }

expect read_players([" ada ", "", "Bo"], ["Ada"]) == ["Ada", "Bo"]
expect read_players(["Émile", "émile"], []) fails :repeated("émile")
expect read_players([" "], []) fails :nobody
