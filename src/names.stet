// Decides when two names are the same gauge, or the same job.
import unicode

const minus_sign = '\u{2212}'

pub type NameKey = distinct Text

// Names are typed and pasted, so a key leaves out case, and what a reader of the log can't see:
// invisible characters, the kind and number of spaces in a gap, and the kind of a dash.
pub fn key(name: Str) -> NameKey {
  // Most names have nothing to leave out but their case.
  if name.bytes.all(byte => byte is '!'..='~') { return NameKey(unicode.name_key(name)) }

  var plain = ""
  for char in name.chars {
    if unicode.is_default_ignorable(char) { continue }
    is_dash = char == minus_sign or unicode.category(char) == :dash_punctuation
    plain.push_char(if is_dash { '-' } else { char })
  }

  NameKey(unicode.name_key(unicode.words(plain).join(" ")))
}
