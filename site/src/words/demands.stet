// Puts each requirement into words.
import ../rules/requirements { Measure, Requirement, Target }
import ./nouns { a_noun, noun, nouns }

pub fn demand(requirement: Requirement) -> Text {
  match requirement {
    :measures(measure, target) => demand_amount(measure, target)
    :placed(:first, kind) => "Must start with {a_noun(kind)}."
    :placed(:middle, kind) => "Must have {a_noun(kind)} in the exact middle."
    :placed(:last, kind) => "Must end with {a_noun(kind)}."
    :apart(one, other) => "No {noun(one)} beside {a_noun(other)}."
    :escorted(guest, escort) => "Any {noun(guest)} must be beside {a_noun(escort)}."
    :between(filling, bread) => "Must have {a_noun(filling)} right between two {nouns(bread)}."
    :ahead_of(leader, follower) => "No {noun(follower)} anywhere before {a_noun(leader)}."
    :outnumbers(many, few) => "Must have more {nouns(many)} than {nouns(few)}."
    :sorted(:letter) => "Letters must be in alphabetical order."
    :sorted(:digit) => "Digits must go from lowest to highest."
    :sorted(:animal) => "Animals must go from smallest to largest."
    :mixed_colors => "No two tiles of the same color may touch."
    :matching_ends => "Must start and end with the same color."
  }
}

fn demand_amount(measure: Measure, target: Target) -> Text {
  match (measure, target) {
    (:count(kind), :at_least(1)) => "Must contain {a_noun(kind)}."
    (:count(kind), _) => must_have(target, noun(kind), nouns(kind))
    (:digit_sum, _) => "Digits must add up to {quantity(target)}."
    (:length, _) => must_have(target, "tile", "tiles")
    (:legs, _) => must_have(target, "leg", "legs")
    (:colors, _) => must_have(target, "color", "colors")
  }
}

fn must_have(target: Target, one: Str, many: Str) -> Text {
  match target {
    :even | :odd => "Must have {quantity(target)} of {many}."
    :at_least(1) | :at_most(1) | :exactly(1) => "Must have {quantity(target)} {one}."
    else => "Must have {quantity(target)} {many}."
  }
}

fn quantity(target: Target) -> Text {
  match target {
    :at_least(least) => "at least {least}"
    :at_most(most) => "at most {most}"
    :exactly(wanted) => "exactly {wanted}"
    :even => "an even number"
    :odd => "an odd number"
  }
}
