import ../rules/tiles { Tile }
import ./animals { AnimalArt }

// A tile spells out its color, so that nobody has to tell red from green by eye.
pub view TileArt(tile: Tile) {
  <svg class="tile {tile.color.name}" viewBox="0 0 80 100" role="img" aria-label={tile.label()}>
    <rect class="edge" x="1.5" y="9" width="77" height="89.5" rx="13"/>
    <rect class="face" x="1.5" y="1.5" width="77" height="89" rx="13"/>
    <path class="shine" d="M8 20q0-12 12-12"/>
    if tile.face is :animal(animal) {
      <g transform="translate(10 9)"><AnimalArt animal={animal}/></g>
      <text class="caption" x="40" y="82">{tile.label()}</text>
    } else {
      <text class="symbol" x="40" y="60">{tile.face.label()}</text>
      <text class="caption" x="40" y="82">{tile.color.name}</text>
    }
  </svg>
}
