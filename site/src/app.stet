import ./art/tile { TileArt }
import ./state

view Page() {
  <div class="page light">
    <main class="row">
      for tile in state.round.hand.tiles key tile.label() {
        <div style.width="5rem"><TileArt tile={tile}/></div>
      }
    </main>
  </div>
}
