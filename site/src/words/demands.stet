// Puts each requirement into words.
import ../rules/requirements { Measure, Requirement, Target }
import ../rules/tiles { Animal }
import ./nouns { a_noun, noun, nouns }

pub fn demand(requirement: Requirement) -> Text {
  match requirement {
    :measures(measure, target) => demand_amount(measure, target)
    :placed(:first, kind) => "Must start with {a_noun(kind)}."
    :placed(:middle, kind) => "Must have {a_noun(kind)} in the exact middle."
    :placed(:last, kind) => "Must end with {a_noun(kind)}."
    :apart(one, other) => "No {noun(one)} beside {a_noun(other)}."
    :escorted(guest, escort) => "Any {noun(guest)} must be beside {a_noun(escort)}."
    :between(filling, bread) => "Must have {a_noun(filling)} right between two {nouns(bread)}."
    :ahead_of(leader, follower) => "No {noun(follower)} anywhere before {a_noun(leader)}."
    :outnumbers(many, few) => "Must have more {nouns(many)} than {nouns(few)}."
    :sorted(:letter) => "Letters must be in alphabetical order."
    :sorted(:digit) => "Digits must go from lowest to highest."
    :sorted(:animal) => "Animals must go from smallest to largest."
    :mixed_colors => "No two tiles of the same color may touch."
    :matching_ends => "Must start and end with the same color."
  }
}

fn demand_amount(measure: Measure, target: Target) -> Text {
  match (measure, target) {
    (:count(kind), :at_least(1)) => "Must contain {a_noun(kind)}."
    (:count(kind), _) => must_have(target, noun(kind), nouns(kind))
    (:digit_sum, _) => "Digits must add up to {quantity(target)}."
    (:length, _) => must_have(target, "tile", "tiles")
    (:legs, _) => must_have(target, "leg", "legs")
    (:colors, _) => must_have(target, "color", "colors")
  }
}

fn must_have(target: Target, one: Str, many: Str) -> Text {
  match target {
    :even | :odd => "Must have {quantity(target)} of {many}."
    :at_least(1) | :at_most(1) | :exactly(1) => "Must have {quantity(target)} {one}."
    else => "Must have {quantity(target)} {many}."
  }
}

fn quantity(target: Target) -> Text {
  match target {
    :at_least(least) => "at least {least}"
    :at_most(most) => "at most {most}"
    :exactly(wanted) => "exactly {wanted}"
    :even => "an even number"
    :odd => "an odd number"
  }
}

// The form's reason for a requirement. Where a player needs a fact to meet it, this gives the fact.
pub fn small_print(requirement: Requirement) -> Text {
  match requirement {
    :measures(:length, :even) => "We store them in pairs."
    :measures(:length, :odd) => "Hackers can't split it fairly."
    :measures(:length, _) => "Perfectly reasonable, really."
    :measures(:count(:species(_)), _) => "The chief executive's daughter insists."
    :measures(:count(:colored(_)), _) => "See the brand guidelines, page 412."
    :measures(:count(_), _) => "A consultant was paid a lot for this."
    :measures(:digit_sum, _) => "Accounting has been asking questions."
    :measures(:legs, _) => "Legs: {Animal.all.map(it => "{it.name} {it.legs}").join(", ")}."
    :measures(:colors, _) => "Marketing wants it to pop."
    :placed(:first, _) => "First impressions matter."
    :placed(:middle, _) => "It's load-bearing. You'll need an odd number of tiles."
    :placed(:last, _) => "We like a strong finish."
    :apart(:species(_), _) => "Not after last time."
    :apart(_, _) => "They're not on speaking terms."
    :escorted(_, _) => "It can't be left unsupervised."
    :between(_, _) => "Security is like a sandwich."
    :ahead_of(_, _) => "It's a matter of seniority."
    :outnumbers(_, _) => "In case it comes to a vote."
    :sorted(:letter) => "Our filing clerk is very tired."
    :sorted(:digit) => "Our investors like to see growth."
    :sorted(:animal) => "By size: {Animal.all.map(it => it.name).join(", ")}."
    :mixed_colors => "They start to conspire."
    :matching_ends => "Like a hat and shoes."
  }
}
