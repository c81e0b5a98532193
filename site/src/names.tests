import json
import ./register { Register }
import ./samples { inbred_line }

// S1 has the id 32, and S2 has 33.
fn fault_for_s2(name: Str) -> NameFault? { inbred_line(2).fault_in_new_name(33, name) }

test fault_for_s2 {
  "A"                 => none
  "s2"                => none  // It's the tree's own.
  "<b>PA 150*</b>, '" => :too_long
  "<b>PA 150*</b>,'"  => none
  ""                  => :empty
  "A\nB"              => :hidden_character
  "UNKNOWN"           => :reserved
  "Wild"              => :reserved
  "s1"                => :taken
  "dua"               => :taken
  "PURÚS"             => :taken
  "Puru\u{301}s"      => :taken
}

test "a letter with an accent is one character, however many bytes it takes" {
  expect fault_for_s2("ɛ\u{301}".repeat(16)) is none
  expect fault_for_s2("ɛ\u{301}".repeat(17)) == :too_long
}

// What a reader can't see in a name, from Unicode's charts. Each range includes both ends.
const unseen: List<(Int, Int)> = [
  // Control characters, line breaks, and spaces that pass for the ordinary one or for none.
  (0x0, 0x1f), (0x7f, 0xa0), (0x1680, 0x1680), (0x2000, 0x200a), (0x2028, 0x2029), (0x202f, 0x202f),
  (0x205f, 0x205f), (0x3000, 0x3000),
  // Those that set the direction of text.
  (0x61c, 0x61c), (0x200e, 0x200f), (0x202a, 0x202e), (0x2066, 0x2069),
  // Joiners, selectors, tags and others that only shape their neighbours.
  (0xad, 0xad), (0x34f, 0x34f), (0x600, 0x605), (0x6dd, 0x6dd), (0x70f, 0x70f), (0x890, 0x891),
  (0x8e2, 0x8e2), (0x17b4, 0x17b5), (0x180b, 0x180f), (0x200b, 0x200d), (0x2060, 0x2065),
  (0x206a, 0x206f),
  (0xfe00, 0xfe0f), (0xfeff, 0xfeff), (0xfff0, 0xfffb), (0x1d173, 0x1d17a), (0xe0000, 0xe0fff),
  // Letters and symbols that are blank.
  (0x115f, 0x1160), (0x2800, 0x2800), (0x3164, 0x3164), (0xffa0, 0xffa0), (0xfffc, 0xfffc),
  (0x1d159, 0x1d159),
]

test "a character is refused in a name just when it can't be seen, but saved work with it is read" {
  set_time_limit(120s)
  register = inbred_line(1)
  saved = json.encode(register)
  (from, to) =
    each((0, 0x3400), (0xfb00, 0x10000), (0x1d100, 0x1d200), (0x1f300, 0x1f400), (0xe0000, 0xe0200))
  for code in from..to {
    name = "A{Char.of(code) else panic("it's no surrogate")}B"
    is_unseen = unseen.any(((first, last)) => first <= code <= last)
    expect register.fault_in_new_name(33, name)
      == if is_unseen { some(NameFault.hidden_character) } else { none }
    if is_unseen and code >= 0x20 {
      expect json.try_decode<Register>(saved.replace(`"S1"`, json.encode(name)))?.name(32) == name
    }
  }
}
