// What New game and Rename say about a name that they can't accept.
import ../rules/names { NameProblem, max_name_length }

pub fn refusal(problem: NameProblem) -> Text {
  match problem {
    :nobody => "Somebody has to play. That's our only requirement."
    :blank => "A name can't be blank. Even we draw the line somewhere."
    :too_long => "A name can have at most {max_name_length} characters."
    :taken(name) => "Sorry, the username “{name}” is already taken."
  }
}
