// The rules on a tree's name. There are two sets: one that every name on record meets, and a
// stricter one for a name that's being entered.
import unicode
import ./farm

pub const longest_name = 16

pub type NameFault = empty | too_long | hidden_character | reserved | taken

pub fn are_alike(a: Str, b: Str) -> Bool { unicode.name_key(a) == unicode.name_key(b) }

// Saved work and backups are held to this. So a stricter rule goes in `fault_in_new_name`, or work
// that the page once made would no longer open.
pub fn fault_in_saved_name(name: Str) -> NameFault? {
  if name.is_empty() { return :empty }
  if unicode.grapheme_count(name) > longest_name { return :too_long }
  if name.bytes.any(byte => byte < ' ') { return :hidden_character }
  if are_alike(name, "unknown") or are_alike(name, "wild") { return :reserved }
  if farm.all_ids.any(id => are_alike(name, farm.name(id))) { :taken } else { none }
}

// Only the form is held to this. `others` are the names of the other added trees.
pub fn fault_in_new_name(name: Str, others: [Text]) -> NameFault? {
  if name.chars.any(character => is_hidden(character)) { return :hidden_character }
  if others.any(other => are_alike(other, name)) { return :taken }
  fault_in_saved_name(name)
}

// Braille's blank, the stand-in for an object and music's null notehead are symbols with no ink.
fn is_hidden(character: Char) -> Bool {
  unicode.category(character) is :control | :format
    or unicode.is_default_ignorable(character)
    or (character.is_space() and character != ' ')
    or character is '\u{2800}' | '\u{fffc}' | '\u{1d159}'
}
