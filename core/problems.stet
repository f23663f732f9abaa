// Why a recording or an edit failed.
import ./names

// `name` is the full name of the choice, group or section at fault.
pub data Problem { name: Text, reason: Reason }

pub type Reason = bad_name | duplicate_name | too_deep | nothing_allowed | bad_draw

Problem is Shown {
  fn text(self) -> Text { "\"{@name}\" {explain(@reason)}" }
}

fn explain(reason: Reason) -> Text {
  match reason {
    :bad_name => "has a part that is empty or has a slash in it"
    :duplicate_name => "is used twice"
    :too_deep => "is nested more than {names.max_parts} deep"
    :nothing_allowed => "has no value that it could take"
    :bad_draw => "drew a value that it doesn't allow"
  }
}
