// The form that changes one player's name.
import browser
import ../rules/names { read_new_name }
import ../state
import ../words/refusals { refusal }
import ./name_form { NameForm }

pub view RenameDialog(seat: Size, name: Str, on.close) {
  var typed: Text = name
  var refused: Text? = none
  live forecast = state.forecast_rename(name, @typed)

  fn rename() {
    // Somebody else may have this seat by now, or nobody may.
    if state.game.players.get(seat) != name {
      @refused = "Another tab has changed who's playing, so nobody was renamed."
      return
    }

    _ = read_new_name(@typed, seat, state.game.players) catch problem {
      @refused = refusal(problem)
      return
    }

    if state.rename(seat, @typed) { on.close() }
  }

  <NameForm
    label="Rename a player"
    button="Rename"
    refusal={@refused}
    on.submit={rename()}
    on.close={on.close()}
  >
    <h2>"Rename {name}"</h2>
    <input
      aria-label="New name"
      autocomplete="off"
      autofocus
      value={edit @typed}
      on.mount={element.select()}
    />
    if @forecast.namesake is some(known) {
      <p role="status">
        "{known} is already in the vault. Your points from this game will be added to that line."
      </p>
    }
    if @forecast.staying > 0 {
      points = @forecast.staying.with_noun("point", "points")
      <p role="status">"{points} will stay under {name}, from earlier games."</p>
    }
  </NameForm>
}
