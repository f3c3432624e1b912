import ../rules/tiles { Suit, Tile }
import ./animals { AnimalArt }

// A tile spells out its color, so that nobody has to tell red from green by eye.
pub view TileArt(tile: Tile) {
  <svg class="tile {tile.color.name}" viewBox="0 0 80 100" role="img" aria-label={tile.label()}>
    <Blank/>
    if tile.face is :animal(animal) {
      <g transform="translate(10 9)"><AnimalArt animal={animal}/></g>
      <text class="caption" x="40" y="82">
        {tile.color.name}<tspan class="species">" {animal.name}"</tspan>
      </text>
    } else {
      <text class="symbol" x="40" y="60">{tile.face.label()}</text>
      <text class="caption" x="40" y="82">{tile.color.name}</text>
    }
  </svg>
}

// A face-down tile, which shows only its suit.
pub view TileBack(suit: Suit) {
  <svg class="back" viewBox="0 0 80 100" aria-hidden="true">
    <Blank/>
    match suit {
      :letter => <text class="suit" x="40" y="56">"ABC"</text>
      :digit => <text class="suit" x="40" y="56">"123"</text>
      :animal => <path class="paw" d="M33 58l7-7 7 7zM20 42v1M32 29v2M48 29v2M60 42v1"/>
    }
  </svg>
}

view Blank() {
  <rect class="edge" x="1.5" y="9" width="77" height="89.5" rx="13"/>
  <rect class="face" x="1.5" y="1.5" width="77" height="89" rx="13"/>
  <path class="shine" d="M8 20q0-12 12-12"/>
}
