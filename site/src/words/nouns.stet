// What the form calls each kind of tile.
import ../rules/tiles { Kind }

pub fn noun(kind: Kind) -> Text {
  match kind {
    :suit(suit) => suit.name
    :colored(color) => "{color.name} tile"
    :species(animal) => animal.name
    :vowel => "vowel"
    :consonant => "consonant"
    :even => "even digit"
    :odd => "odd digit"
  }
}

pub fn a_noun(kind: Kind) -> Text {
  if kind is :suit(:animal) | :even | :odd { "an {noun(kind)}" } else { "a {noun(kind)}" }
}

pub fn nouns(kind: Kind) -> Text {
  if kind is :species(:fish) { "fish" } else { "{noun(kind)}s" }
}

pub fn counted(amount: Int, kind: Kind) -> Text { amount.with_noun(noun(kind), nouns(kind)) }
