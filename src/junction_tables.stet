// Gives the junctions their numbers, in the order that a street file first names them.
import unicode
import ./file_messages { Clash, Spelling }
import ./file_rules
import ./spellings

// The junctions seen so far, each under the first spelling of its name, and the line that has it.
pub type JunctionTable {
  pub readonly names: List<Text> = [],
  lines: List<Size> = [],
  indexes: Map<Text, Size> = Map(),
}
  claim every key, index in @indexes {
    index < @names.size and unicode.name_key(@names[index]) == key
  }
  claim every index, name in @names { @indexes.get(unicode.name_key(name)) == index }

pub fn JunctionTable.new() -> JunctionTable { JunctionTable {} }

pub fn JunctionTable.find(self, name: Str) -> Size? { @indexes.get(unicode.name_key(name)) }

pub fn JunctionTable.find_or_add(edit self, name: Str, line: Size) -> Size {
  claim file_rules.is_named(@names, result, name) and (old @names).is_prefix_of(@names)

  index = @indexes.get_or_insert(unicode.name_key(name), @names.size)
  if index == @names.size {
    @names.push(name)
    @lines.push(line)
  }

  index
}

// Each name that's nearly the same as an earlier one, beside the first such name.
pub fn JunctionTable.clashes(self) -> List<Clash> {
  spellings.find_clashes(@names)
    .map(((first, further)) => Clash { first: @spelling(first), further: @spelling(further) })
}

fn JunctionTable.spelling(self, index: Size) -> Spelling {
  Spelling { name: @names[index], line: @lines[index] }
}
