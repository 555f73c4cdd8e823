// People's names: which may be given, and how any that's saved is drawn.
import unicode

pub type Fault = control_character | no_letter

// Why this can't be given as a new name. One that's already saved may have a fault.
pub fn fault(name: Str) -> Fault? {
  if name.chars.any(is_control) { return :control_character }
  if name.chars.any(shows_letter_or_digit) { none } else { :no_letter }
}

fn is_control(c: Char) -> Bool {
  overrides_direction(c) or unicode.category(c) is :control | :line_separator | :paragraph_separator
}

// These embed, override or isolate, and last until another ends them. Marks such as U+200F don't.
fn overrides_direction(c: Char) -> Bool { c is '\u{202a}'..='\u{202e}' | '\u{2066}'..='\u{2069}' }

// Unicode counts Hangul's fillers, which are ignorable, and two blank hieroglyphs as letters.
fn shows_letter_or_digit(c: Char) -> Bool {
  (unicode.is_letter(c) or unicode.is_digit(c))
    and not unicode.is_default_ignorable(c)
    and c is not '\u{13441}' | '\u{13442}'
}

// A saved name, for where it has a box to itself.
pub fn alone(name: Str) -> Text {
  claim not result.chars.any(is_control)

  var shown = ""
  for c in name.chars {
    if not is_control(c) {
      shown.push_char(c)
    } else if not overrides_direction(c) {
      shown.push(' ')
    }
  }

  shown
}

// A saved name, for among other words. One that runs from right to left would take the commas,
// figures and names beside it along, so it's isolated.
pub fn in_line(name: Str) -> Text {
  if name.chars.any(may_run_leftward) { "\u{2068}{alone(name)}\u{2069}" } else { alone(name) }
}

// The blocks that Unicode keeps for scripts that run from right to left, and its mark for that.
fn may_run_leftward(c: Char) -> Bool {
  c is '\u{590}'..='\u{8ff}' | '\u{200f}' | '\u{fb1d}'..='\u{fdff}' | '\u{fe70}'..='\u{fefe}'
    | '\u{10800}'..='\u{10fff}' | '\u{1e800}'..='\u{1efff}'
}

// A judge, as one of a case's votes names them. `seated_as` is the name that they had when the
// case's first vote opened, and is only there if this vote ended with another.
pub data JudgeName { called: Text, seated_as: Text? = none }

// What a screen says wherever it names them.
pub fn JudgeName.text(self) -> Text {
  seated = @seated_as else return in_line(@called)
  "{in_line(@called)} (seated as {in_line(seated)})"
}
