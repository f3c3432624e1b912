// The list of requirements, each with its verdict on the row as it stands.
import icons { Icon }
import ../rules/requirements { Requirement, multiplier }
import ../rules/round { max_requirements, opening_pot }
import ../state
import ../words/complaints { complaint }
import ../words/demands { demand }
import ../words/jokes { small_print }

pub view Checklist() {
  live requirements = state.round.requirements
  live jokes = small_print(@requirements)
  live to_come = max_requirements - @requirements.size

  <section class="checklist" aria-label="Requirements">
    <header>
      <h2>"Password requirements"</h2>
      if state.verdict.failures is some(failures) {
        <p class="tally" role="status">
          "{@requirements.size - failures} of {@requirements.size} met"
        </p>
      }
    </header>
    <ol reversed aria-live="polite">
      for i, requirement in reverse @requirements key requirement {
        <Item number={i + 1} requirement={requirement} joke={@jokes[i]}/>
      }
    </ol>
    if @to_come > 0 and state.round.stage == :open {
      <p class="deck">"The form has {@to_come} more up its sleeve."</p>
    }
  </section>
}

view Item(number: Int, requirement: Requirement, joke: Str) {
  live is_blind = state.verdict.is_blind()
  live objection = if @is_blind { none } else { complaint(requirement, state.shown_row) }

  <li class.failed={@objection is not none} class.blind={@is_blind}>
    if not @is_blind {
      <span class="mark" role="img" aria-label={if @objection is none { "Met" } else { "Not met" }}>
        <Icon name={if @objection is none { icons.check } else { icons.x }}/>
      </span>
    }
    <div>
      <p class="demand">{demand(requirement)}</p>
      <p class="notes">
        if @objection is some(sentence) {
          <strong class="complaint">{sentence}</strong>
          " "
        }
        <span class="small-print">{joke}</span>
      </p>
    </div>
    <span class="worth">
      if number == 1 { "{opening_pot}" } else { "×{multiplier(requirement)}" }
    </span>
  </li>
}
