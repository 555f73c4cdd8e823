// The wording that several screens share.
import ../../share/setup { Needs }

pub table rule(needs: Needs) -> Str {
  :all_of => "The appeal needs a “yes” to every question."
  :any_of => "The appeal needs a “yes” to any one question."
}
