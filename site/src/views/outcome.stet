// How a round ended.
import ../rules/solver { solve }
import ../state
import ../words/demands { demand }
import ./tile_row { TileRow }

pub view Outcome() {
  <div class="outcome" tabindex="-1" autofocus>
    <Banked/>
    if not state.game.is_over() {
      <button class="chunky pink" on.click={state.deal_next()}>
        if state.game.players.size == 1 {
          "Next form"
        } else {
          "Pass to {state.game.next_player()}"
        }
      </button>
    }
  </div>
}

view Banked() {
  <p class="stamp good">"Account created"</p>
  <p class="headline">"{state.round.pot.with_commas()} points banked"</p>
  <TileRow tiles={state.row} class="banked-row"/>
  if state.round.next_requirement() is some(next) {
    search = solve(state.round.hand.tiles, state.round.requirements + [next])
    <p class="what-if">
      "Next up was “{demand(next)}” "
      if search.solution is none {
        "These seven tiles couldn't have done it. Well dodged."
      } else {
        "These seven tiles could have done it. Oh well."
      }
    </p>
  } else {
    <p class="what-if">"You met every requirement that it had. The form needs to lie down."</p>
  }
}
