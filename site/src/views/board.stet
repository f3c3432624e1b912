// The password field and the rack, between which tiles are tapped or dragged.
import extra/sortable
import ../art/tile { TileArt }
import ../rules/hand { Spot }
import ../rules/tiles { Tile }
import ../state
import ./exchange { ExchangeButton }
import ./give_up { GiveUpButton }

const row_list = 0
const rack_list = 1

fn spot_of(gap: sortable.Place) -> Spot {
  if gap.list == row_list { :row(gap.index) } else { :rack(gap.index) }
}

pub view Board() {
  live lists: List<List<Tile>> = [state.saved_hand.row(), state.saved_hand.rack()]
  live board = sortable.board(
    @lists,
    tile => tile,
    tile => tile.label(),
    flow: :across,
    on.move: state.place(value.id, spot_of(value.to)),
  )

  task report_held_tile {
    restart on @board.planned

    state.show_held(@board.planned.map(move => (move.id, spot_of(move.to))))
  }

  <header>
    <h3>"Choose a password, {state.game.players[state.game.active_seat()]}"</h3>
    <button class="minor" disabled={state.shown_row.is_empty()} on.click={state.clear_row()}>
      "Clear"
    </button>
    if @board.holding is not none and not @board.is_pressed {
      <p class="how-to-drop">"To put the tile down, press Space or click its dots again."</p>
    }
  </header>
  <div class="tray password">
    if @board.rows(row_list).is_empty() {
      <p class="placeholder">"Tap or drag tiles to put them here"</p>
    }
    <sortable.Column board={@board} index={row_list} label="Password" class="tiles">
      view row(tile) { <TileButton tile={tile}/> }
    </sortable.Column>
  </div>
  <header>
    <h3>"Your tiles"</h3>
    if state.round.stage == :open { <ExchangeButton/><GiveUpButton/> }
  </header>
  <div class="tray rack">
    <sortable.Column board={@board} index={rack_list} label="Your tiles" class="tiles">
      view row(tile) { <TileButton tile={tile}/> }
    </sortable.Column>
  </div>
}

// Space and Escape only reach a lifted tile while its dots have the focus.
pub fn refocus_lifted_tile() { Window.focus_match(".lifted .sortable-handle", 0) }

// Tiles slide along the rack, so quick taps in one place are meant for one tile after another. At
// other times, a quick second click belongs to the button that was over the tile.
action allow_quick_taps() {
  restart if running

  await sleep(500ms)
}

view TileButton(tile: Tile) {
  <button
    id="tile-{tile.face.label()}"
    class="plain piece"
    class.blamed={state.verdict.blamed.has(tile)}
    aria-label={tile.label()}
    data-allow-double-press={if allow_quick_taps.running { some("") } else { none }}
    on.click={
      state.toggle(tile)
      allow_quick_taps()

      // The tile is a new button in its other list, so the focus has to be sent after it.
      Window.focus("tile-{tile.face.label()}")
    }
  >
    <TileArt tile={tile}/>
  </button>
}
