// What several routes' requests and replies have in common.
import json { Json }
import sql { Row }
import unicode
import server/owned

// Anything that people name. Two names are the same if their keys are.
pub type Name = Text where is_name(it), "must be 1 to 200 printable characters, and not blank"

fn is_name(text: Str) -> Bool {
  text.char_count() <= 200
    and not unicode.trim(text).is_empty()
    and not text.char_list().any(char => char.is_unsafe_to_print() or is_invisible(char))
}

// Unicode has no property for the ones that are listed. They're the braille blank, the object
// replacement character, two blank hieroglyphs, the Khitan filler and the null notehead.
fn is_invisible(char: Char) -> Bool {
  unicode.is_default_ignorable(char)
    or Int(char) is 0x2800 | 0xFFFC | 0x13441 | 0x13442 | 0x16FE4 | 0x1D159
}

// Ignores case, outer spaces, the kind and number of inner ones, whether a letter, digit or mark is
// full-width, and whether Hangul was sent as syllables or as separate letters. A row whose stored
// key is from before those rules has today's in `refolded_key`, so compare a new name with both.
pub fn key_of(name: Str) -> Text {
  var plain = ""
  for char in unicode.words(name).join(" ").chars { plain.push_char(ordinary_form(char)) }

  unicode.name_key(plain)
}

fn ordinary_form(char: Char) -> Char {
  if char is '！'..='～' { Char(u8(Int(char) - Int('！') + '!')) } else { char }
}

pub data Added is Json, Row { id: Int }

// Reads a list's `after` and `limit` from the query string.
pub type Paging = owned.Wanted<200>
