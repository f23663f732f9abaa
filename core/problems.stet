// Why a recording or an edit failed.
import ./names

// `name` is the full name of the choice, observation, group or section at fault.
pub data Problem { name: Text, reason: Reason }

pub type Reason =
  // The edit can't be carried out.
  | locked_not_allowed
  | locked_not_reached
  | set_not_allowed
  | set_not_reached
  | locked
  | unknown_name
  | not_a_choice
  | no_other_value
  // A name, a choice or a section is at fault.
  | bad_name
  | duplicate_name
  | too_deep
  | nothing_allowed
  | bad_draw
  | bad_log_probability
  | stored_arguments
  // The move can't be made.
  | unknown_log_probability
  | not_a_float
  | bad_deviation
  // The procedure exchanged a Scope for that of a second run.
  | swapped_scope
  // The procedure gave up, by `Scope.rejection`.
  | rejected(Text)

Problem is Shown {
  fn text(self) -> Text { "\"{@name}\" {explain(@reason)}" }
}

fn explain(reason: Reason) -> Text {
  match reason {
    :locked_not_allowed => "is locked at a value that is no longer allowed"
    :locked_not_reached => "is locked, but is no longer reached"
    :set_not_allowed => "is set to a value that isn't allowed"
    :set_not_reached => "is set, but no choice of that name is reached"
    :locked => "is locked, so it can't be set or redrawn"
    :unknown_name => "isn't in the run"
    :not_a_choice => "isn't a choice, so it can't be varied"
    :no_other_value => "has no other value that it could take"
    :bad_name => "has a part that is empty or has a slash in it"
    :duplicate_name => "is used twice"
    :too_deep => "is nested more than {names.max_parts} deep"
    :nothing_allowed => "has no value that it could take"
    :bad_draw => "drew a value that it doesn't allow"
    :bad_log_probability =>
      "has a log probability that is NaN or infinite for a value that it allows"
    :stored_arguments => "is given a call such as `f(_, x)`: write `section_with(name, f, x)`"
    :unknown_log_probability => "has no log probability, and a move needs one"
    :not_a_float => "isn't a float choice, so it can't be nudged"
    :bad_deviation => "can't be nudged by a deviation that isn't positive and finite"
    :swapped_scope => "ended with a Scope other than the one that it was given"
    :rejected(why) => "was rejected: {why}"
  }
}
