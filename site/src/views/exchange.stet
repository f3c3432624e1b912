// Trading one tile for an unseen one.
import icons { Icon }
import widgets/dialog
import widgets/toasts
import ../art/tile { TileArt, TileBack }
import ../rules/tiles { Suit, Tile }
import ../state
import ../words/nouns { a_noun }

fn exchange(tile: Tile, suit: Suit) {
  at = state.turn_hand.tiles.find(tile) else return
  if not state.play(:exchange(tile, suit)) { return }
  drawn = state.turn_hand.tiles[at]
  if drawn != tile {
    toasts.show("You traded the {tile.label()} for the {drawn.label()}.")
  }
}

pub view ExchangeButton() {
  var is_choosing = false
  live left = state.turn_hand.exchanges_left

  <button class="minor" disabled={@left == 0} on.click={@is_choosing = true}>
    <Icon name={icons.repeat}/>"Exchange ({@left} left)"
  </button>
  if @is_choosing and @left > 0 { <ExchangeDialog on.close={@is_choosing = false}/> }
}

view ExchangeDialog(on.close) {
  var chosen: Tile? = none

  <dialog.Dialog class="exchange" aria-label="Exchange a tile" on.close={on.close()}>
    <div class="stack">
      <h2>"Exchange a tile"</h2>
      <h3>"1. Pick one to throw away"</h3>
      <div class="choices">
        for tile in state.turn_hand.tiles key tile {
          <button
            class="plain"
            aria-label="Throw away {tile.label()}"
            aria-pressed={@chosen == tile}
            on.click={@chosen = tile}
          >
            <TileArt tile={tile}/>
          </button>
        }
      </div>
      <h3>"2. Draw from a pile"</h3>
      <div class="piles">
        for suit in Suit.all {
          <button
            class="chunky"
            disabled={@chosen is none}
            on.click={
              exchange(@chosen else return, suit)
              on.close()
            }
          >
            <TileBack suit={suit}/>
            <small>"Draw {a_noun(:suit(suit))}"</small>
          </button>
        }
      </div>
      <button class="minor" on.click={on.close()}>"Keep my tiles"</button>
    </div>
  </dialog.Dialog>
}
