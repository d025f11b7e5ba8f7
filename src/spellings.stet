// Names that are nearly the same, so that one may be a slip for the other.
import unicode

// Whether no two of these names are nearly the same.
pub spec fn are_unmistakable(names: [Text]) -> Bool {
  every later in 0..names.size {
    every earlier in 0..later { loose_key(names[earlier]) != loose_key(names[later]) }
  }
}

// Two names are nearly the same if they have the same loose key. It leaves out case, accents,
// invisible characters, the spacing between and around words, and the shape of an apostrophe.
pub fn loose_key(name: Str) -> Text {
  var plain = ""
  for char in unicode.nfd(unicode.name_key(name)).chars {
    if is_accent(char) or is_invisible(char) { continue }
    plain.push_char(if is_apostrophe(char) { '\'' } else { char })
  }

  unicode.words(plain).join(" ")
}

// In NFD, every accent of a Latin, Greek or Cyrillic letter is one of these.
fn is_accent(char: Char) -> Bool { char is '\u{300}'..='\u{36f}' }

fn is_invisible(char: Char) -> Bool {
  unicode.is_default_ignorable(char) or (unicode.category(char) is :control and not char.is_space())
}

fn is_apostrophe(char: Char) -> Bool { char is '\'' | '’' | '‘' | '´' | '`' }
