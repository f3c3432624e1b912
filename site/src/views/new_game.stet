// The form that starts a game.
import icons { Icon }
import ../rules/game { Game, max_players }
import ../rules/names { read_players }
import ../state
import ../words/refusals { refusal }
import ./name_form { NameForm }

pub view NewGameDialog(on.close) {
  var names: List<Text> = state.game.players
  var refused: Text? = none

  fn start() {
    players = read_players(@names, state.vault.keys()) catch problem {
      @refused = refusal(problem)
      return
    }

    if state.start(Game(state.random_seed(), players)) { on.close() }
  }

  <NameForm
    label="Start a game"
    button="Deal"
    refusal={@refused}
    on.submit={start()}
    on.close={on.close()}
  >
    <h2>"Who's signing up?"</h2>
    <p>
      "Friends take turns on this device. Dealing ends the current game, and every banked "
      "point stays in the vault."
    </p>
    for i in 0..@names.size {
      <input
        aria-label="Player {i + 1}"
        placeholder="A name, or leave it blank"
        autocomplete="off"
        autofocus={i == @names.size - 1}
        value={edit @names[i]}
      />
    }
    if @names.size < max_players {
      <button type="button" class="minor" on.click={@names.push("")}>
        <Icon name={icons.user_plus}/>"Add a friend"
      </button>
    }
  </NameForm>
}
