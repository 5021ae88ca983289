// How people's names look to a reader.
//
// Names are compared in two ways. Whether one is taken goes by `key_of`, which is what a reader
// sees. Whether an account is only keeping its own name goes by `unicode.name_key`, which is
// stricter, since it counts invisible characters. So an older account that's called "Ann" with one
// of those in it may keep that name, but can't trade it for the real Ann's.
import unicode

// Names that have the same key count as one. It leaves out case, the characters that aren't drawn,
// and the kind and amount of white space.
pub fn key_of(name: Str) -> Text {
  drawn = unicode.split_where(name, unicode.is_default_ignorable).join("")
  unicode.name_key(unicode.words(drawn).join(" "))
}

// These are Unicode's Bidi_Control characters, with which "nnA" can be drawn as "Ann".
pub fn has_direction_control(name: Str) -> Bool {
  name.chars.any(
    c => c is '\u{61c}' | '\u{200e}'..='\u{200f}' | '\u{202a}'..='\u{202e}'
      | '\u{2066}'..='\u{2069}'
  )
}
