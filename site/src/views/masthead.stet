// The top of the page: the title, the scores and the menu.
import icons { Icon }
import ../state
import ./help { HelpDialog }
import ./new_game { NewGameDialog }
import ./rename { RenameDialog }
import ./vault { VaultDialog }

type Popup = closed | help | vault | new_game | rename(seat: Size, name: Text)

pub view Masthead() {
  var popup = Popup.closed

  <header>
    <h1>"One More " <em>"Silly"</em> " Requirement"</h1>
    <Scores on.choose={@popup = :rename(value, state.game.players[value])}/>
    <nav aria-label="Game">
      <button class="minor" on.click={@popup = :help}>
        <Icon name={icons.book_open}/>"How to play"
      </button>
      <button class="minor" on.click={@popup = :vault}><Icon name={icons.vault}/>"Vault"</button>
      <button class="minor" on.click={@popup = :new_game}>
        <Icon name={icons.users}/>"New game"
      </button>
    </nav>
  </header>
  match @popup {
    :help => <HelpDialog on.close={@popup = :closed}/>
    :vault => <VaultDialog on.close={@popup = :closed}/>
    :new_game => <NewGameDialog on.close={@popup = :closed}/>
    :rename(seat, name) => <RenameDialog seat={seat} name={name} on.close={@popup = :closed}/>
    :closed => {}
  }
}

view Scores(on.choose: Size) {
  <ul class="scores" aria-label="Points banked in this game">
    for seat, name in state.game.players key seat {
      <li aria-current={seat == state.game.active_seat()}>
        <button class="plain" aria-label="Rename {name}" on.click={on.choose(seat)}>
          <Icon name={icons.pencil}/>{name}
        </button>
        " " <strong>{state.game.total(seat).with_commas()}</strong>
      </li>
    }
  </ul>
}
