// Names that are nearly the same, so that one may be a slip for the other.
import unicode

// Returns the index of each name that's nearly the same as an earlier one, in order, and before it
// the index of the first such name.
pub fn find_clashes(names: [Text]) -> List<(Size, Size)> {
  claim every (first, further) in result {
    first < further < names.size and loose_key(names[first]) == loose_key(names[further])
  }

  claim if result.is_empty() { are_unmistakable(names) }

  var firsts = Map<Text, Size>(), clashes = List<(Size, Size)>()
  for index, name in names {
    invariant every key, first in firsts { first < index and loose_key(names[first]) == key }

    invariant if clashes.is_empty() {
      every i in 0..index { firsts.get(loose_key(names[i])) == i }
    }

    first = firsts.get_or_insert(loose_key(name), index)
    if first != index { clashes.push((first, index)) }
  }

  clashes
}

// Whether no two of these names are nearly the same.
pub spec fn are_unmistakable(names: [Text]) -> Bool {
  every later in 0..names.size {
    every earlier in 0..later { loose_key(names[earlier]) != loose_key(names[later]) }
  }
}

// Two names are nearly the same if they have the same loose key. It leaves out case, accents,
// invisible characters, the spacing between and around words, and the shape of an apostrophe.
pub fn loose_key(name: Str) -> Text {
  var plain = ""
  for char in unicode.nfd(unicode.name_key(name)).chars {
    if is_accent(char) or is_invisible(char) { continue }
    plain.push_char(if is_apostrophe(char) { '\'' } else { char })
  }

  unicode.words(plain).join(" ")
}

// In NFD, every accent of a Latin, Greek or Cyrillic letter is one of these.
fn is_accent(char: Char) -> Bool { char is '\u{300}'..='\u{36f}' }

fn is_invisible(char: Char) -> Bool {
  unicode.is_default_ignorable(char) or (unicode.category(char) is :control and not char.is_space())
}

fn is_apostrophe(char: Char) -> Bool { char is '\'' | '’' | '‘' | '´' | '`' }
