// The small print, in which the form gives its reason for each requirement.
import ../rules/requirements { Requirement }
import ../rules/tiles { Animal }

// Each requirement gets the first of its jokes that no earlier one has taken. A dealt deck has too
// few of a kind to use them all up, but any that found none left would get an empty line.
pub fn small_print(requirements: [Requirement]) -> List<Text> {
  claim result.size == requirements.size

  // No joke is shown twice on a form.
  claim every later in 0..result.size {
    every earlier in 0..later { result[later].is_empty() or result[earlier] != result[later] }
  }

  var told = List<Text>()
  for requirement in requirements {
    told.push(jokes_for(requirement).first_where(joke => not told.has(joke)) else "")
  }

  told
}

// Where a player needs a fact to meet a requirement, each of its jokes gives the fact.
fn jokes_for(requirement: Requirement) -> List<Text> {
  match requirement {
    :measures(:length, :even) => ["We store them in pairs."]
    :measures(:length, :odd) => ["Hackers can't split it fairly."]
    :measures(:length, _) => [
      "Perfectly reasonable, really.",
      "We're paid by the tile.",
      "It's inflation, we're afraid.",
    ]
    :measures(:count(:species(_)), _) => [
      "The chief executive's daughter insists.",
      "It tested well with focus groups.",
    ]
    :measures(:count(:colored(_)), _) => [
      "See the brand guidelines, page 412.",
      "It has to go with the carpet.",
    ]
    :measures(:count(_), _) => [
      "A consultant was paid a lot for this.",
      "The auditors will be counting.",
      "We have a quota to fill.",
      "Nobody remembers why.",
    ]
    :measures(:digit_sum, _) => [
      "Accounting has been asking questions.",
      "The tax office has some, too.",
    ]
    :measures(:legs, _) => {
      legs = Animal.all.map(it => "{it.name} {it.legs}").join(", ")
      ["Legs: {legs}.", "We counted again: {legs}."]
    }
    :measures(:colors, _) => ["Marketing wants it to pop.", "We've already paid for the ink."]
    :placed(:first, _) => [
      "First impressions matter.",
      "Most of us read no further.",
      "Somebody has to hold the door.",
      "It got here early to queue.",
    ]
    :placed(:middle, _) => [
      "It's load-bearing. You'll need an odd number of tiles.",
      "It likes the attention. That takes an odd number of tiles.",
    ]
    :placed(:last, _) => [
      "We like a strong finish.",
      "Somebody has to turn off the lights.",
      "It stops the others from falling out.",
      "We always skip to the end.",
    ]
    :apart(:species(_), _) => ["Not after last time.", "There's a court order."]
    :apart(_, _) => ["They're not on speaking terms.", "They only giggle."]
    :escorted(_, _) => ["It can't be left unsupervised.", "It gets lonely."]
    :between(_, _) => ["Security is like a sandwich.", "It needs two bodyguards."]
    :ahead_of(_, _) => ["It's a matter of seniority.", "They paid for priority boarding."]
    :outnumbers(_, _) => ["In case it comes to a vote.", "In case it comes to a fight."]
    :sorted(:letter) => ["Our filing clerk is very tired."]
    :sorted(:digit) => ["Our investors like to see growth."]
    :sorted(:animal) => ["By size: {Animal.all.map(it => it.name).join(", ")}."]
    :mixed_colors => ["They start to conspire."]
    :matching_ends => ["Like a hat and shoes."]
  }
}
