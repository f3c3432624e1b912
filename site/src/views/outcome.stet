// How a round ended.
import ../rules/solver { Search }
import ../rules/tries { Tries }
import ../rules/verdict { what_if }
import ../state
import ../words/demands { demand }
import ./tile_row { TileRow }

pub view Outcome() {
  <div class="outcome" tabindex="-1" autofocus>
    if state.verdict.search is some(search) {
      <GivenUp search={search}/>
    } else if state.game.tries is some(tries) {
      if tries.progress == :hacked { <Hacked tries={tries}/> } else { <Missed tries={tries}/> }
    } else {
      <Banked/>
    }
    if state.game.tries is some(tries) and tries.are_over() { <Winners tries={tries}/> }
    if state.game.is_turn_over() and not state.game.is_over() {
      <button class="chunky pink" on.click={state.deal_next()}>
        if state.game.players.size == 1 {
          "Next form"
        } else {
          "Pass to {state.game.next_player()}"
        }
      </button>
    }
  </div>
}

view Banked() {
  <p class="stamp good">"Account created"</p>
  <p class="headline">"{state.round.pot.with_commas()} points banked"</p>
  <TileRow tiles={state.shown_row} class="banked-row"/>
  if what_if(state.round) is some(found) {
    <p class="what-if">
      "Next up was “{demand(found.next)}” "
      if found.answer is none {
        "These seven tiles couldn't have done it. Well dodged."
      } else {
        "These seven tiles could have done it. Oh well."
      }
    </p>
  } else {
    <p class="what-if">"You met every requirement that it had. The form needs to lie down."</p>
  }
}

view Hacked(tries: Tries) {
  <p class="stamp good">"Hacked"</p>
  <p class="headline">"{state.game.name_of(tries.friend())} found an answer"</p>
  <TileRow tiles={state.shown_row} class="solution"/>
}

view Missed(tries: Tries) {
  live next = tries.friend() + 1

  <p class="stamp bad">"Hack failed"</p>
  <p class="headline">"{state.game.name_of(tries.friend())} wins nothing"</p>
  <TileRow tiles={state.shown_row} blamed={state.verdict.blamed} class="missed-row"/>
  <button class="chunky pink" on.click={state.attempt(:move_on)}>
    if @next < tries.friends { "Let {state.game.name_of(@next)} try" } else { "See the verdict" }
  </button>
}

view Winners(tries: Tries) {
  live feat = if tries.progress == :hacked { "hacking it" } else { "calling it impossible" }
  live winners = List
    .filled_by(tries.friends, friend => state.game.seat_of(friend))
    .filter(seat => state.game.prize(seat) > 0)

  <div class="winners">
    for seat in @winners {
      <p>"{state.game.players[seat]} wins {state.game.prize(seat).with_commas()} for {@feat}."</p>
    }
    if @winners.is_empty() { <p>"Nobody wins anything."</p> }
  </div>
}

view GivenUp(search: Search) {
  <p class="stamp bad">"Access denied"</p>
  if search.solution is some(solution) {
    <p class="headline">"This would have worked"</p>
    <TileRow tiles={solution} class="solution"/>
  } else {
    <p class="headline">"That hand was impossible"</p>
    <TileRow tiles={state.turn_hand.row()} unused={state.turn_hand.rack()}/>
    <p>
      "We checked all {search.rows_checked.with_commas()} arrangements of these seven tiles, "
      "and not one works."
      if state.turn_hand.exchanges_left > 0 { " An exchange was your only hope." }
    </p>
  }
  <p>"The pot of {state.round.pot.with_commas()} is gone, but banked points are safe."</p>
}
