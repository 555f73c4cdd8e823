// People's names.

// A judge, as one of a case's votes names them. It isn't a text, so that no screen can give one of
// these names without the other. `seated_as` is the name that they had when the case's first vote
// opened, and is only there if this vote ended with another.
pub data JudgeName { called: Text, seated_as: Text? = none }

pub fn JudgeName.text(self) -> Text {
  if @seated_as is some(seated) { "{@called} (seated as {seated})" } else { @called }
}
