// A friend's try at a form that's been given up.
import ../rules/tries { Tries, hack_prize }
import ../state
import ./board { Board }

fn callers(tries: Tries) -> List<Text> {
  var names = List<Text>()
  for friend, has_called in tries.calls {
    if has_called { names.push(state.game.name_of(friend)) }
  }

  names
}

pub view Try(tries: Tries) {
  // Taking the focus scrolls this into view, and keeps a second Enter off the buttons.
  <p class="briefing" tabindex="-1" autofocus>
    <strong>"{state.game.name_of(tries.friend())}'s try."</strong>
    " {state.game.player()} gave up. You get one go, with no hints, to win "
    "{hack_prize(state.round.pot).with_commas()}."
    match callers(tries) {
      [] => {}
      [name] => " {name} says it's impossible."
      names => " {names.join(" and ")} say it's impossible."
    }
  </p>
  <Board/>
}
