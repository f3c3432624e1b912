// The pot, and the choice between banking it and risking it.
import ../art/coins { Coins }
import ../rules/tries { call_prize, hack_prize }
import ../state

// A press on a waiting button takes the focus from the lifted tile, which Space and Escape need.
fn refocus_lifted_tile() {
  if state.is_row_unsaved { Window.focus_match(".lifted .sortable-handle", 0) }
}

pub view Stakes() {
  live pot = state.round.pot.with_commas()
  live is_ready = state.round.is_passing() and not state.is_row_unsaved
  live has_more = state.round.next_requirement() is not none

  <section class="panel stakes" aria-label="The pot" on.pointerup={refocus_lifted_tile()}>
    <div class="heap"><Coins stacks={state.round.requirements.size}/></div>
    <div class="amount">
      <h3>"The pot"</h3>
      <p class="pot" key={@pot}>{@pot}</p>
    </div>
    <button
      class="chunky gold"
      aria-label="Bank it"
      disabled={not @is_ready}
      on.click={state.play(:bank)}
    >
      "Bank it"
      <small>"Keep {@pot} for good"</small>
    </button>
    // Each pot gets a new button, so that Stet drops the second half of a double click.
    <button
      key={@pot}
      class="chunky pink"
      aria-label="One more"
      disabled={not (@is_ready and @has_more)}
      on.click={state.play(:draw)}
    >
      "One more"
      <small>
        if @has_more { "Risk it for ×2 or ×3" } else { "There are none left" }
      </small>
    </button>
  </section>
}

// What a friend's try can win, and the choice that ends it.
pub view Prize() {
  live prize = hack_prize(state.round.pot).with_commas()

  // Each friend gets new buttons, so that Stet drops the second half of a double click.
  <section
    key={state.game.active_seat()}
    class="panel stakes"
    aria-label="The prize"
    on.pointerup={refocus_lifted_tile()}
  >
    <div class="heap"><Coins stacks={state.round.requirements.size}/></div>
    <div class="amount">
      <h3>"The prize"</h3>
      <p class="pot">{@prize}</p>
    </div>
    <button
      class="chunky gold"
      aria-label="Hack it"
      disabled={state.shown_row.is_empty() or state.is_row_unsaved}
      on.click={state.attempt(:hack)}
    >
      "Hack it"
      <small>"Win {@prize} if it works"</small>
    </button>
    <button
      class="chunky pink"
      aria-label="It's impossible"
      on.click={state.attempt(:call_impossible)}
    >
      "It's impossible"
      <small>"Win {call_prize(state.round.pot).with_commas()} if it is"</small>
    </button>
  </section>
}
