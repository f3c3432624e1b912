import ../art/tile { TileArt }
import ../rules/tiles { Tile }

// A row of tiles that's only there to be looked at.
pub view TileRow(tiles: [Tile], ...ol) {
  <ol ...>
    for i, tile in tiles key i {
      <li style.animation-delay="{i * 70}ms"><TileArt tile={tile}/></li>
    }
  </ol>
}
