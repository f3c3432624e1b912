import icons { Icon }
import widgets/dialog
import ../state

fn warning() -> Text {
  left = state.turn_hand.exchanges_left
  if state.round.is_passing() {
    "Your password works as it is, so you could bank the pot instead."
  } else if left > 0 {
    "You still have {left.with_noun("exchange", "exchanges")}. Points that you've banked are safe."
  } else {
    "You'll find out whether your tiles had an answer. Points that you've banked are safe."
  }
}

action ask_to_give_up() {
  skip if running

  asked_about = copy state.game
  is_sure = await dialog.confirm(
    "Give up a pot of {state.round.pot.with_commas()}?",
    detail: warning(),
    accept: "Yes, give up",
    decline: "Keep trying",
    is_destructive: true,
  )

  // Another tab may have moved on while the question was open.
  if is_sure and state.game == asked_about { state.play(:give_up) }
}

pub view GiveUpButton() {
  <button class="minor" on.click={ask_to_give_up()}><Icon name={icons.flag}/>"Give up"</button>
}
