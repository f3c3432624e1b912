// The form that starts a game.
import icons { Icon }
import widgets/dialog
import ../rules/game { Game, max_players }
import ../rules/names { max_name_length, read_players }
import ../state

pub const too_long = "A name can have at most {max_name_length} characters."

pub fn already_taken(name: Str) -> Text { "Sorry, the username “{name}” is already taken." }

pub view NewGameDialog(on.close) {
  var names: List<Text> = state.game.players
  var problem = ""

  fn start() {
    players = read_players(@names, state.vault.keys()) catch found {
      @problem = match found {
        :nobody => "Somebody has to play. That's our only requirement."
        :too_long => too_long
        :repeated(name) => already_taken(name)
      }

      return
    }

    if state.start(Game(state.random_seed(), players)) { on.close() }
  }

  <dialog.Dialog aria-label="Start a game" on.close={on.close()}>
    <form on.submit={start()}>
      <h2>"Who's signing up?"</h2>
      <p>
        "Friends take turns on this device. Dealing ends the current game, and every banked "
        "point stays in the vault."
      </p>
      // There's no maxlength, which would count spaces and each half of an emoji, and cut a name.
      for i in 0..@names.size {
        <input
          aria-label="Player {i + 1}"
          placeholder="A name, or leave it blank"
          autocomplete="off"
          autofocus={i == @names.size - 1}
          value={edit @names[i]}
        />
      }
      if @names.size < max_players {
        <button type="button" class="minor" on.click={@names.push("")}>
          <Icon name={icons.user_plus}/>"Add a friend"
        </button>
      }
      if not @problem.is_empty() { <p class="danger" role="alert">{@problem}</p> }
      <footer>
        <button type="button" on.click={on.close()}>"Cancel"</button>
        <button class="primary">"Deal"</button>
      </footer>
    </form>
  </dialog.Dialog>
}
