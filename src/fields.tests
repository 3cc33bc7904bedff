import unicode/wrapping
import ./names { Name }

expect field("Items", "1-5, 8") == "Items    1-5, 8\n"

test "a row holds 69 columns, and a longer word has one to itself" {
  (wide, long) = ("東".repeat(33), "x".repeat(70))
  expect field("Case", "{wide} ab") == "Case     {wide} ab\n"
  expect field("Case", "{wide} abc d") == "Case     {wide}\n         abc d\n"
  expect field("Case", "{long} a {long}") == "Case     {long}\n         a\n         {long}\n"
}

// The pages of tours that are under way were wrapped by the library.
fn as_first_written(label: Str, text: Str) -> Text {
  rows = wrapping.at_spaces(text, 69.0, word => F64(unicode.display_width(word)))
  label.pad_end(9) + rows.join("\n         ") + "\n"
}

test "text breaks where it always has" (parts: List<Name>, repeats: u8) {
  text = "{parts.join(" ")} ".repeat(repeats % 20)
  expect field("Note", text) == as_first_written("Note", text)
}

test "so does a name with any kind of space in it" {
  for code in 0..0x3100 {
    if Name.of("ab{Char.of(u32(code)) else 'a'}cd ".repeat(20)) is some(name) {
      expect field("Holder", name) == as_first_written("Holder", name)
    }
  }
}
