import unicode

test "a name is refused for just the characters that Unicode lists as controls or line breaks" {
  steering = unicode.property_ranges("Bidi_Control") else panic("it's a property")
  for code in 0..0x3000 {
    c = Char.of(code) else continue
    is_mark = code is 0x61c | 0x200e | 0x200f
    steers = not is_mark and steering.chunks(2).any(range => range[0] <= code <= range[1])
    is_refused = code < 0x20 or 0x7f <= code <= 0x9f or code is 0x2028 | 0x2029 or steers
    expect fault("C{c}y") == if is_refused { some(Fault.control_character) } else { none }
  }
}

expect alone("C\ny\u{202e}") == "C y"
expect in_line("علی\u{200c}رضا") == "\u{2068}علی\u{200c}رضا\u{2069}"

test "each script that runs from right to left is isolated, and others are left as they are" {
  for script in [
    "Hebrew", "Arabic", "Syriac", "Thaana", "Nko", "Mandaic", "Hanifi_Rohingya", "Adlam",
  ] {
    for range in (unicode.property_ranges(script) else panic("it's a script")).chunks(2) {
      for code in range[0]..=range[1] {
        c = Char.of(code) else panic("it's a character")
        expect in_line("{c}") == "\u{2068}{c}\u{2069}"
      }
    }
  }

  for name in ["Bo Åberg", "O'Neil-Roy, Jr.", "李明"] { expect in_line(name) == name }
}

const blanks: List<Str> = [
  " ", "\u{a0}", "\u{ad}", "\u{34f}", "\u{115f}", "\u{1160}", "\u{200b}", "\u{200c}", "\u{200e}",
  "\u{2800}", "\u{3164}", "\u{fe0f}", "\u{feff}", "\u{ffa0}", "\u{13441}", "\u{13442}", "\u{e0041}",
  "\u{301}", ".", "-",
]

test "no run of blanks and marks is a name, and any letter or digit makes it one" (
  picks: List<u8>,
) {
  run = picks.map(pick => blanks[Int(pick) % blanks.size]).join("")
  expect fault(run) == :no_letter
  for shown in ["x", "7", "李", "ש", "٣"] { expect fault("{run}{shown}{run}") is none }
}
