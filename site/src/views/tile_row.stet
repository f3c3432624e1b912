import ../art/tile { TileArt }
import ../rules/tiles { Tile }

// A row of tiles that's only there to be looked at. Any `unused` ones follow it, faded.
pub view TileRow(tiles: [Tile], unused: [Tile] = [], blamed: [Tile] = [], ...ol) {
  <ol ...>
    for i, tile in tiles + unused key i {
      <li
        class.unused={i >= tiles.size}
        class.blamed={blamed.has(tile)}
        style.animation-delay="{i * 70}ms"
      >
        <TileArt tile={tile}/>
      </li>
    }
  </ol>
}
