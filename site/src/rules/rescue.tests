import ./dealer { Deal }
import ./round { Round }
import ./samples { after_banking, game_with }

test "a save reads back as it was written" {
  expect read_save(json.encode(after_banking())) == after_banking()
}

test "the vault is rescued from a save whose game can't be read" {
  damaged = json.encode(after_banking()).replace(`"exchanges_left":2`, `"exchanges_left":9`)
  rescued = read_save(damaged) else panic("the vault was lost")
  expect rescued.banked("Ada") == 10 and rescued.game.players == ["Guest"]
}

fn with_account(entry: Str) -> Save {
  damaged = json.encode(after_banking()).replace(`"vault":{`, `"vault":{"Bo":` + entry + ",")
  read_save(damaged) else panic("the vault was lost")
}

test "a damaged account keeps what can be read of it, and harms nothing else" {
  (entry, total, best_pot) = each(
    (`{"total":-1,"best_pot":10}`, 10, 10),
    (`{"total":1e99,"best_pot":20}`, 20, 20),
    (`{"total":70,"best_pot":"lots"}`, 70, 0),
    (`{"total":null,"best_pot":-1}`, 0, 0),
    (`[30]`, 0, 0),
    (`null`, 0, 0),
  )

  rescued = with_account(entry)
  expect rescued.vault.get("Bo") == Account { total, best_pot }
  expect rescued.vault.get("Ada") == Account { total: 10, best_pot: 10 }
  expect rescued.game == after_banking().game
}

test "an account is rescued when both the game and its neighbor are damaged" {
  rescued = read_save(`{"game":3,"vault":{"Bo":"?","Ada":{"total":50,"best_pot":40}}}`)
  expect rescued?.vault.get("Ada") == Account { total: 50, best_pot: 40 }
}

test "a name that's saved more than once keeps its highest total" {
  rescued = with_account(`{"total":5},"Bo":{"total":70},"Bo":{"total":-1}`)
  expect rescued.banked("Bo") == 70 and rescued.banked("Ada") == 10
}

test "the game's scores outlast a vault that can't be read at all" {
  game = after_banking().game
  expect read_save(json.fill(`{"game": ?, "vault": 3}`, game)) == Save(game)
}

test "text that has neither a game nor a vault isn't a save" {
  expect read_save(each("", "[]", `{}`, `{"game":3,"vault":3}`)) is none
}

// The names have each character that could be mistaken for a part of the save.
const accounts: List<(Text, Account)> = [
  ("Ada", Account { total: 130, best_pot: 80 }),
  (`"Bo":{\`, Account { total: 7690, best_pot: 7680 }),
  ("},É 🐐", Account { total: 30, best_pot: 20 }),
]

fn entry_of(name: Str, account: Account) -> Text {
  json.quote(name) + ":" + json.fill(`{"total":?,"best_pot":?}`, account.total, account.best_pot)
}

type Slip = delete | insert(Text) | replace(Text) | cut_off

fn damage(text: Str, at: Size, slip: Slip) -> Text {
  (head, tail) = (text.bytes[..at], text.bytes[at + 1..])
  bytes: List<u8> = match slip {
    :delete => concat([head, tail])
    :insert(extra) => concat([head, extra.bytes, text.bytes[at..]])
    :replace(other) => concat([head, other.bytes, tail])
    :cut_off => concat([head])
  }

  bytes.utf8_lossy()
}

test "wherever a save is damaged, each account that's still there is kept, and none is made up" {
  set_time_limit(120s)
  mark = each(`"`, `{`, `}`, `[`, ":", ",", `\`, " ", "0", "x")
  slips: List<Slip> = [:delete, :insert(mark), :replace(mark), :cut_off]
  round = Round(Deal { hand: Game.solo(1).round.hand, deck: [] })
  game = game_with(round)
  shares = `{"Ada":{"points":50,"biggest":40,"earlier_biggest":80}}`
  entries = accounts.map(((name, account)) => entry_of(name, account)).join(",")
  text = `{"game":` + json.encode(game) + `,"shares":` + shares + `,"vault":{` + entries + "}}"
  expect read_intact(text) is not none
  for at in 0..text.size {
    for slip in slips {
      damaged = damage(text, at, slip)
      vault = read_save(damaged)?.vault else Map()
      expect vault.size <= accounts.size
      for (name, account) in accounts {
        // A backslash would make the opening quote a part of the name.
        entry = entry_of(name, account)
        is_there = damaged.contains(entry) and not damaged.contains(`\` + entry)
        if is_there { expect vault.get(name) == account }
      }
    }
  }
}
