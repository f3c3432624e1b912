// The pot, and the choice between banking it and risking it. In a try, the prize takes its place.
import ../art/coins { Coins }
import ../rules/tries { call_prize, hack_prize }
import ../state
import ./board { refocus_lifted_tile }

pub view Stakes() {
  live pot = state.round.pot.with_commas()
  live is_ready = state.round.is_passing() and not state.is_row_unsaved
  live has_more = state.round.next_requirement() is not none

  <Panel title="The pot" amount={@pot}>
    <Choice
      label="Bank it"
      class="chunky gold"
      disabled={not @is_ready}
      on.click={state.play(:bank)}
    >
      "Keep {@pot} for good"
    </Choice>
    // Each pot gets a new button, so that Stet drops the second half of a double click.
    <Choice
      key={@pot}
      label="One more"
      class="chunky pink"
      disabled={not (@is_ready and @has_more)}
      on.click={state.play(:draw)}
    >
      if @has_more { "Risk it for ×2 or ×3" } else { "There are none left" }
    </Choice>
  </Panel>
}

// What a friend's try can win, and the choice that ends it.
pub view Prize() {
  live prize = hack_prize(state.round.pot).with_commas()

  // Each friend gets new buttons, so that Stet drops the second half of a double click.
  <Panel key={state.game.active_seat()} title="The prize" amount={@prize}>
    <Choice
      label="Hack it"
      class="chunky gold"
      disabled={state.shown_row.is_empty() or state.is_row_unsaved}
      on.click={state.attempt(:hack)}
    >
      "Win {@prize} if it works"
    </Choice>
    <Choice label="It's impossible" class="chunky pink" on.click={state.attempt(:call_impossible)}>
      "Win {call_prize(state.round.pot).with_commas()} if it is"
    </Choice>
  </Panel>
}

// A press on a waiting button would take the focus from the lifted tile that it's waiting for.
view Panel(title: Str, amount: Str, children: view()) {
  <section
    class="panel stakes"
    aria-label={title}
    on.pointerup={if state.is_row_unsaved { refocus_lifted_tile() }}
  >
    <div class="heap"><Coins stacks={state.round.requirements.size}/></div>
    <div class="amount">
      <h3>{title}</h3>
      <p class="pot" key={amount}>{amount}</p>
    </div>
    children()
  </section>
}

view Choice(label: Str, children: view(), ...button) {
  <button aria-label={label} ...>{label}<small>children()</small></button>
}
