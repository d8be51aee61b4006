// Which names a job or a node may have. A reader must be able to tell any two apart in the table.
import unicode
import ./layout

pub data BadName { reason: Text }

// Every name that a job or a node has been given so far, by how it prints.
pub type Spellings { by_printed: Map<Text, Text> = Map() }

pub fn Spellings.new() -> Spellings { Spellings {} }

// Call this for each name that a job or a node is given. The same name may be given again.
pub fn Spellings.admit(edit self, name: Str) {
  check_visible(name)
  first = @by_printed.get_or_insert(layout.as_printed(name), name)
  if first != name {
    fail BadName {
      reason: "the name `{spell_out(name)}` would print the same as `{spell_out(first)}`",
    }
  }
}

// Call this for a name that's only referred to. "There's no such job" wouldn't show what's wrong.
pub fn check_visible(name: Str) {
  for char in name.chars {
    if unicode.category(char) == :control or unicode.is_default_ignorable(char) {
      fail BadName { reason: "a name can't have the invisible character {code_point(char)}" }
    }
  }
}

fn spell_out(name: Str) -> Text {
  name.char_list()
    .map(char => if char.is_unsafe_to_print() { "<{code_point(char)}>" } else { "{char}" })
    .join("")
}

fn code_point(char: Char) -> Text { "U+{Int(char).hex(4).upper_ascii()}" }
