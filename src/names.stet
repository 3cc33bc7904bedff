// Names that people type, for countries, vehicles, cases and items.
import unicode

// A name is printed on one line of a declaration, so it can't hold a line break or an escape code.
pub type Name = Text where is_name(it), "must be one line of text, and not blank"

fn is_name(text: Str) -> Bool {
  not unicode.trim(text).is_empty() and not text.chars.any(char => char.is_unsafe_to_print())
}

// Returns the name that was typed, without extra spaces, or none if it isn't one.
pub fn read(typed: Str) -> Name? { Name.of(unicode.words(typed).join(" ")) }

pub fn tidy(name: Name) -> Name { read(name) else panic("a name has a word in it") }

// Names that differ only in capitals or extra spaces have the same key.
pub fn key(name: Name) -> Text { unicode.name_key(name) }

// Returns the known spelling of this name if there is one, so that "france" isn't a second France.
pub fn as_known(name: Name, known: [Name]) -> Name {
  claim key(result) == key(name)

  wanted = key(name)
  known.first_where(other => key(other) == wanted) else name
}

expect read("  Truck \t A ") == "Truck A"
expect read(" \u{a0}") is none and read("a\x1b[2J") is none
expect as_known("ÖSTERREICH", ["France", "Österreich"]) == "Österreich"
expect as_known("Spain", ["France"]) == "Spain"

test "any name can be tidied" (name: Name) { expect tidy(tidy(name)) == tidy(name) }
