// The form that changes one player's name.
import browser
import widgets/dialog
import ../rules/names { is_blank, is_same, read_new_name }
import ../state
import ./new_game { already_taken, too_long }

pub view RenameDialog(seat: Size, name: Str, on.close) {
  var typed: Text = name
  var problem = ""

  // The form says beforehand whose line this game's points will join, and what will be left behind.
  live namesake = state.vault.keys().first_where(known => {
    is_same(known, @typed) and not is_blank(known) and not state.game.players.has(known)
  })

  live staying = if is_same(name, @typed) { 0 } else { state.earlier_points(name) }

  fn rename() {
    // Somebody else may have this seat by now, or nobody may.
    if state.game.players.get(seat) != name {
      @problem = "Another tab has changed who's playing, so nobody was renamed."
      return
    }

    _ = read_new_name(@typed, seat, state.game.players) catch found {
      @problem = match found {
        :blank => "A name can't be blank. Even we draw the line somewhere."
        :too_long => too_long
        :taken(wanted) => already_taken(wanted)
      }

      return
    }

    if state.rename(seat, @typed) { on.close() }
  }

  <dialog.Dialog aria-label="Rename a player" on.close={on.close()}>
    <form on.submit={rename()}>
      <h2>"Rename {name}"</h2>
      // There's no maxlength, which would count the spaces around a name and cut off its end.
      <input
        aria-label="New name"
        autocomplete="off"
        autofocus
        value={edit @typed}
        on.mount={element.select()}
      />
      if @namesake is some(known) {
        <p role="status">
          "{known} is already in the vault. Your points from this game will be added to that line."
        </p>
      }
      if @staying > 0 {
        <p role="status">
          "{@staying.with_noun("point", "points")} will stay under {name}, from earlier games."
        </p>
      }
      if not @problem.is_empty() { <p class="danger" role="alert">{@problem}</p> }
      <footer>
        <button type="button" on.click={on.close()}>"Cancel"</button>
        <button class="primary">"Rename"</button>
      </footer>
    </form>
  </dialog.Dialog>
}
