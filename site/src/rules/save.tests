import random
import ./names { read_players }
import ./rescue { read_save }
import ./samples { after_banking, lay_three_tiles }
import ./solver { solve }
import ./tries { Friends }
import ./vault { Share }

test "a pot is paid once, to the player whose turn it is" {
  var save = after_banking()
  save.play(:bank)
  expect save.vault.get("Ada") == Account { total: 10, best_pot: 10 }
  expect save.banked("Bo") == 0
}

test "the vault outlasts a lost round and a new game" {
  var save = after_banking()
  save.deal_next()
  save.play(:give_up)
  save.start(Game.solo(2))
  expect save.banked("Ada") == 10
}

test "a move counts only if it was made on the game as it stands" {
  var save = Save(Game(1, ["Ada"]))
  stale = copy save
  lay_three_tiles(edit save)
  save.apply(:play(:bank), stale)
  expect save.banked("Ada") == 0
  save.apply(:play(:bank), copy save)
  expect save.banked("Ada") == 10
}

test "a small pot adds to the total, and leaves a bigger best pot alone" {
  var save = Save { game: Game(1, ["Ada"]) }
  save.vault["Ada"] = Account { total: 100, best_pot: 80 }
  lay_three_tiles(edit save)
  save.play(:bank)
  expect save.vault.get("Ada") == Account { total: 110, best_pot: 80 }
}

test "whatever the friends do, the vault and the scores agree, and gain at most half the pot" (
  steps: List<(u8, u8)>,
  friends: Friends,
) {
  players = List.filled_by(friends + 1, seat => "Player {seat}")
  var save = Save(Game(1, players))
  save.play(:give_up)
  for (choice, at) in steps {
    place = Attempt.place(save.game.active_hand().tiles[at % 7], :row(at / 7))
    save.attempt([place, place, place, :hack, :call_impossible, :move_on][choice % 6])
    if save.game.tries?.progress == :hacked { expect save.game.active_hand().row().size >= 3 }
  }

  for seat, name in players { expect save.banked(name) == save.game.total(seat) }
  has_hacked = save.game.tries?.progress == :hacked
  expect save.vault.values() == if has_hacked { [Account { total: 5, best_pot: 5 }] } else { [] }
  expect save.banked("Player 0") == 0
}

type Line = (Text, Int, Int)

fn lines_of(save: Save) -> List<Line> {
  save.vault.map((name, account) => (name, Int(account.best_pot), Int(account.total)))
}

// Renames the first of two players, and gives each line's name, biggest pot and total. The players'
// own lines were banked in this game, and the others earlier.
fn lines_after_rename(lines: [Line], typed: Text) -> List<Line> {
  var save = Save(Game(1, ["Kaet", "Bo"]))
  for (name, best_pot, total) in lines {
    save.vault[name] = Account { total, best_pot }
    if save.game.players.has(name) {
      save.shares[name] = Share { points: total, biggest: best_pot, earlier_biggest: 0 }
    }
  }

  save.rename(0, typed)
  lines_of(save)
}

test "a line that's all from this game moves and keeps its place, and none is made from nothing" {
  typed = each("Kate", "KAET", "Kaet")
  expect lines_after_rename([("Kaet", 20, 30), ("Bo", 10, 30), ("Cy", 5, 5)], typed)
    == [(typed, 20, 30), ("Bo", 10, 30), ("Cy", 5, 5)]
  expect lines_after_rename([("Bo", 10, 30)], typed) == [("Bo", 10, 30)]
}

test "a name that's already in the vault, whatever its capitals, ends up with one line" {
  known = each("Kate", "KATE")
  expect lines_after_rename([("Kaet", 20, 30), (known, 80, 100)], "Kate") == [("Kate", 80, 130)]
  expect lines_after_rename([(known, 10, 100), ("Kaet", 20, 30)], "Kate") == [("Kate", 20, 130)]
  expect lines_after_rename([(known, 80, 100)], "Kate") == [("Kate", 80, 100)]
}

test "the forecast of a rename has the line that it joins, and the points that it leaves" {
  (typed, namesake, staying): (Text, Text?, Int) =
    each(("Di", none, 30), (" cY ", "Cy", 30), ("ADA", none, 0))

  var save = Save(Game(1, ["Ada", "Bo"]))
  for name in ["Ada", "Cy"] { save.vault[name] = Account { total: 30, best_pot: 20 } }
  lay_three_tiles(edit save)
  save.play(:bank)
  expect save.forecast_rename("Ada", typed) == Forecast { namesake, staying }
  save.rename(0, typed)
  expect save.banked("Ada") == staying and save.vault.has("Cy") == (namesake is none)
}

test "a rename that's refused, or is for an empty seat, changes nothing" {
  (seat, typed) = each((0, " "), (0, "bo"), (1, "ADA"), (0, "a".repeat(15)), (2, "Cy"))
  var save = after_banking()
  save.rename(seat, typed)
  expect save == after_banking()
}

test "however players are renamed as they play, each one's line has just what they've scored" (
  steps: List<(u8, u8)>,
) {
  names: List<Text> = ["Ada", "ADA", " ada", "Bo", "bo", "Cy", "Di", "Émile", "émile", ""]
  var save = Save(Game(1, ["Ada", "Bo", "Cy"]))
  for (choice, at) in steps {
    match choice % 4 {
      0 => {
        lay_three_tiles(edit save)
        save.play(if at % 2 == 0 { :bank } else { :give_up })
      }
      1 => {
        lay_three_tiles(edit save)
        save.attempt(:hack)
        save.deal_next()
      }
      else => save.rename(at % 3, names[at % 10])
    }

    for seat, name in save.game.players { expect save.banked(name) == save.game.total(seat) }
    expect save.vault.all((name, account) => save.game.players.has(name) and account.total > 0)
  }
}

// A pot or a prize, in the book of every payment that the test below keeps. It goes by the `seat`
// that won it until its game ends, and by that seat's last `name` ever after.
data Payment { name: Text, seat: Size?, points: Int }

fn lines_from(payments: [Payment]) -> List<Line> {
  Set.of(payments.map(payment => payment.name.lower_ascii())).keys().sorted().map(name => {
    pots = payments.filter(it => it.name.lower_ascii() == name).map(it => it.points)
    (name, pots.max() else 0, pots.sum())
  })
}

// Lays a row that works, and takes up to this many more requirements, for as long as there is one.
fn raise_pot(edit save: Save, draws: Int) {
  for drawn in 0..=draws {
    row = solve(save.game.active_hand().tiles, save.game.round.requirements).solution else return
    for tile in copy save.game.active_hand().row() { save.play(:place(tile, :rack(0))) }
    for at, tile in row { save.play(:place(tile, :row(at))) }
    if drawn < draws { save.play(:draw) }
  }
}

// The first friend hacks the form if it can be done. If not, they all call it impossible.
fn try_form(edit save: Save) {
  if solve(save.game.active_hand().tiles, save.game.round.requirements).solution is some(row) {
    for at, tile in row { save.attempt(:place(tile, :row(at))) }
    save.attempt(:hack)
  }

  while not save.game.is_turn_over() { save.attempt(:call_impossible) }
}

test "over many games, the vault reads as if each player had had their last name since the deal" (
  seed: u32,
) {
  set_time_limit(120s)
  names: List<Text> = ["Ada", "ADA", "Bo", "bo", "Cy", "Di", ""]
  var rng = random.new(seed), save = Save(Game(3, ["Ada", "Bo"])), payments = List<Payment>()
  for _ in 0..40 {
    match rng.below(8) {
      0 | 1 | 2 => {
        was = copy save.game
        raise_pot(edit save, rng.below(4))
        if rng.below(3) > 0 { save.play(:bank) }
        save.play(:give_up)
        try_form(edit save)
        for seat, name in save.game.players {
          points = save.game.total(seat) - was.total(seat)
          if points > 0 { payments.push(Payment { name, seat, points }) }
        }

        if rng.below(4) > 0 { save.deal_next() }
      }
      3 => {
        typed = List.filled_by(3, _ => names[rng.below(names.size)])
        players = read_players(typed, save.vault.keys()) catch _ { continue }
        save.start(Game(rng.below(10), players))
        for edit payment in payments { payment.seat = none }
      }
      4 => save = read_save(json.encode(save)) else panic("the save was lost")
      else => save.rename(rng.below(3), names[rng.below(names.size)])
    }

    for edit payment in payments {
      if payment.seat is some(seat) { payment.name = save.game.players[seat] }
    }

    lines = lines_of(save).map(((name, best_pot, total)) => (name.lower_ascii(), best_pot, total))
    expect lines.sorted() == lines_from(payments)

    // A player's line is spelled as they are.
    for player in save.game.players {
      expect save.vault.all((name, _) => name == player or not name.equals_no_case_ascii(player))
    }
  }
}

test "a save from before shares keeps every line, and a rename still leaves earlier points behind" {
  (saved, renamed): (Line, List<Line>) = each(
    (("Bo", 40, 40), [("Cy", 40, 40)]),
    (("Bo", 80, 130), [("Bo", 80, 90), ("Cy", 40, 40)]),
    // Nothing tells whether these 30 were one pot or several.
    (("Bo", 40, 70), [("Bo", 30, 30), ("Cy", 40, 40)]),
    // This total is damaged, and moving the whole score would make points up.
    (("Bo", 10, 10), [("Cy", 10, 10)]),
  )

  var played = Save(Game(3, ["Bo"]))
  raise_pot(edit played, 2)
  played.play(:bank)
  expect played.game.total(0) == 40
  text =
    json.fill(`{"game":?,"vault":{"Bo":{"total":?,"best_pot":?}}}`, played.game, saved.2, saved.1)
  var save = read_save(text) else panic("the save was lost")
  expect lines_of(save) == [saved] and save.game == played.game
  save.rename(0, "Cy")
  expect lines_of(save) == renamed
  save.rename(0, "Bo")
  expect lines_of(save) == [saved]
}

test "a prize in a save from before shares moves with its winner" {
  var played = Save(Game(3, ["Ada", "Bo"]))
  raise_pot(edit played, 2)
  played.play(:give_up)
  try_form(edit played)
  if each(false, true) { played.deal_next() }
  text = json.fill(`{"game":?,"vault":{"Bo":{"total":110,"best_pot":80}}}`, played.game)
  var save = read_save(text) else panic("the save was lost")
  save.rename(1, "Cy")
  expect lines_of(save) == [("Bo", 80, 90), ("Cy", 20, 20)]
}

test "points that a damaged vault has lost aren't taken from a name that the player borrows" {
  text = json.fill(`{"game":?,"vault":{"Cy":{"total":50,"best_pot":40}}}`, after_banking().game)
  var save = read_save(text) else panic("the save was lost")
  save.rename(0, "Cy")
  save.rename(0, "Ada")
  expect lines_of(save) == [("Cy", 40, 50)]
}

test "an older game of a name and its invisible copy opens, and a rename parts just their points" {
  game = json.encode(after_banking().game).replace(`"Ada"`, "\"Bo\u{200b}\"")
  vault = `{"Bo":{"total":50,"best_pot":40},"Bo\u200b":{"total":30,"best_pot":20}}`
  var save = read_save(`{"game":` + game + `,"vault":` + vault + "}") else panic("it was lost")
  save.rename(0, "Cy")
  expect lines_of(save) == [("Bo", 40, 50), ("Bo\u{200b}", 20, 20), ("Cy", 10, 10)]
  save.rename(1, "Bo")
  expect lines_of(save) == [("Bo", 40, 70), ("Cy", 10, 10)]
}
