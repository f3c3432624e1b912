// The padlock tells a new player what to do, and goads an old one.
import ../art/padlock { Mood, Padlock }
import ../state

// Each line goes with the number of requirements that are in play.
table taunt(requirements: Int) -> Str {
  2    => "Ah. Did I not mention that one?"
  3    => "It's for your own safety."
  4    => "Missing a tile? That's what exchanges are for."
  5    => "I don't make the rules. Oh wait, I do."
  6    => "Have you tried being more secure?"
  7    => "Your frustration is important to us."
  8    => "I've been saving this one."
  9    => "There's no shame in giving up. Well, some."
  else => "This is my final form."
}

table goad(requirements: Int) -> Str {
  1    => "That'll do. Bank it, or take one more tiny requirement and double the pot."
  2    => "Hm. Fine. But you wouldn't stop at pocket change."
  3    => "Beginner's luck. The next one's easy, I promise."
  4    => "That wasn't supposed to work."
  5    => "Go on. What's the worst that I could ask?"
  6    => "Is it warm in here?"
  7    => "I'm going to have to call my manager."
  8    => "Please. I have a family of little keys."
  9    => "I've only one left, and it's a beauty."
  else => "I've got nothing. Take the points."
}

fn reaction() -> (Mood, Text) {
  count = state.round.requirements.size
  match state.round.stage {
    :banked => (:beaten, "Welcome aboard. Your password expires in four seconds.")
    :given_up => match state.game.tries?.progress {
      some(:arranging) => (:smug, "You're not the account holder. You'll get no hints from me.")
      some(:missed) => (:gloating, "Nice try. This incident will be reported.")
      some(:hacked) => (:beaten, "We take your security very seriously. Took.")
      else => (:gloating, "Forgot your password? You never even had one.")
    }
    :open if state.verdict.failures == 0 =>
      (if count < 4 { :friendly } else { :worried }, goad(count))
    :open if count == 1 =>
      (:friendly, "Welcome! Just put any three tiles in the box. This won't take a minute.")
    :open => (:smug, taunt(count))
  }
}

pub view Heckler() {
  <aside class="heckler">
    (mood, line) = reaction()
    <Padlock mood={mood}/>
    <p key={line}>{line}</p>
  </aside>
}
