// Where each stack stands, in the order that they're added. Those at the back are drawn first.
const spots = [
  (70, 86), (44, 84), (96, 84), (57, 72), (83, 72), (20, 76), (120, 76), (38, 62), (102, 62),
  (70, 60),
]

const coin_height = 5

// A heap with one stack for each requirement, each taller than the one before.
pub view Coins(stacks: Int) {
  <svg class="coins" viewBox="-4 16 148 100" aria-hidden="true">
    <ellipse class="dish" cx="70" cy="77" rx="73" ry="26"/>
    for stack, spot in reverse spots key stack {
      if stack < stacks {
        <g class="pile" transform="translate({spot.0} {spot.1})">
          for level in 0..=stack {
            <g transform="translate(0 {-level * coin_height})">
              <g class="coin" style.animation-delay="{level * 50}ms">
                <path d="M-15 0v5a15 6 0 0 0 30 0v-5"/>
                <ellipse rx="15" ry="6"/>
              </g>
            </g>
          }
        </g>
      }
    }
  </svg>
}
