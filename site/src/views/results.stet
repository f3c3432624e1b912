// The end of a game: who won, and what everyone banked at each form and by hacking.
import fields
import extra/data_table
import ../rules/game { Game }
import ../state
import ./dare { DareButton }
import ./points_table { PointsTable }

data Standing { name: Text, first: Int, second: Int, third: Int, hacks: Int, total: Int }
pub Standing is fields.Fields

fn standing(game: Game, seat: Size) -> Standing {
  [first, second, third] =
    game.scores(seat) else panic("the table has a column for each of three forms")
  Standing {
    name: game.players[seat],
    first,
    second,
    third,
    hacks: game.hacks(seat),
    total: game.total(seat),
  }
}

fn announcement(game: Game) -> Text {
  match game.leaders() {
    [] => "The forms win this time."
    [_] if game.players.size == 1 => "You got away with {game.total(0).with_commas()} points!"
    [winner] => "{winner} wins!"
    leaders => "{leaders.join(" and ")} tie!"
  }
}

fn play_again() { state.start(Game(state.random_seed(), state.game.players)) }

pub view Results() {
  live standings = List.filled_by(state.game.players.size, seat => standing(state.game, seat))
  live columns = [
    data_table.column("name", "Player"),
    data_table.column("first", "Form 1", sortable: false, numeric: true),
    data_table.column("second", "Form 2", sortable: false, numeric: true),
    data_table.column("third", "Form 3", sortable: false, numeric: true),
    data_table.column("hacks", "Hacks", sortable: false, numeric: true),
    data_table.column("total", "Total", numeric: true),
  ].filter(column => column.field != "hacks" or state.game.players.size > 1)
  live table =
    data_table.table(@standings, row => row.name, @columns, default_sort: "-total", is_paged: false)

  <section class="panel stack results" aria-label="Results">
    <h2>{announcement(state.game)}</h2>
    <PointsTable table={@table} label="Final scores"/>
    <div class="row">
      <button class="chunky pink" on.click={play_again()}>"Play again"</button>
      <DareButton/>
    </div>
  </section>
}
