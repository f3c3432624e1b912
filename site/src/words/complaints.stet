// Names what's wrong with a row.
import ../rules/faults { Fault, find_fault }
import ../rules/requirements { Measure, Requirement, is_met }
import ../rules/tiles { Tile }
import ./nouns { a_noun, counted, noun, nouns }

pub fn complaint(requirement: Requirement, row: [Tile]) -> Text? {
  // Each failure gets a sentence, which names every tile that's blamed for it.
  claim (result is none) == is_met(requirement, row)
  claim if result is some(sentence) and find_fault(requirement, row) is some(fault) {
    not sentence.is_empty() and every at in fault.named() { sentence.contains(row[at].label()) }
  }

  claim never panics

  describe(requirement, try find_fault(requirement, row), row)
}

// `fault` has to be the one that find_fault gave for this requirement and this row.
fn describe(requirement: Requirement, fault: Fault, row: [Tile]) -> Text {
  match (requirement, fault) {
    (:measures(measure, _), :measured(amount)) => wrong_amount(measure, amount)
    (:outnumbers(one, other), :outnumbered(many, few)) => {
      "Yours has {counted(many, one)} and {counted(few, other)}."
    }
    (_, :missing) if row.is_empty() => "Yours has no tiles."
    (:placed(_, _), :missing) => "A row of {row.size} tiles has no middle."
    (:between(filling, bread), :missing) => "No {noun(filling)} has {nouns(bread)} on both sides."
    (:placed(_, kind), :stray(at)) => "The {row[at].label()} is not {a_noun(kind)}."
    (:escorted(_, kind), :stray(at)) => "The {row[at].label()} has no {noun(kind)} beside it."
    (_, :clash(left, right)) => {
      "The {row[left].label()} {relation(requirement)} the {row[right].label()}."
    }
    else => panic("that fault doesn't belong to that requirement")
  }
}

fn wrong_amount(measure: Measure, amount: Int) -> Text {
  match measure {
    :length => "Yours has {amount.with_noun("tile", "tiles")}."
    :count(kind) => "Yours has {counted(amount, kind)}."
    :digit_sum => "Your digits add up to {amount}."
    :legs => "Yours has {amount.with_noun("leg", "legs")}."
    :colors => "Yours has {amount.with_noun("color", "colors")}."
  }
}

table relation(requirement: Requirement) -> Str {
  :apart(_, _) or :mixed_colors => "is beside"
  :matching_ends                => "doesn't match"
  else                          => "comes before"
}
