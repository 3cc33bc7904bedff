// The labeled lines of a page, such as "Items    1-5, 8".
import unicode
import ./customs_list { Number }
import ./ranges { read_words }

const label_width = 9
const text_width = 69

// Long text goes on under itself. Pages that were written earlier are compared with new copies, so
// the places where it breaks mustn't change.
pub fn field(label: Str, text: Str) -> Text {
  require label.size < label_width

  // It breaks only at spaces, so no range is split, dropped or repeated.
  claim says(result.bytes, label.bytes, text.bytes)
  claim result.starts_with(label) and result.ends_with("\n")

  var field = label + " ".repeat(label_width - label.size)
  var row_width: Int? = none
  for word in text.words() {
    invariant field.word_list() + _rest.remaining() == label.word_list() + text.word_list()
    invariant row_width is not none or field.ends_with(" ")

    width = unicode.display_width(word)
    if row_width is some(used) and used + 1 + width <= text_width {
      field.add(" ")
      row_width = used + 1 + width
    } else {
      if row_width is not none { field.add("\n" + " ".repeat(label_width)) }
      row_width = width
    }

    field.add(word)
  }

  field + "\n"
}

// The field has this label and this text, however it's wrapped.
pub spec fn says(field: [u8], label: [u8], text: [u8]) -> Bool {
  field.word_list() == label.word_list() + text.word_list()
}

// The field has this heading, and then ranges that expand to exactly these numbers.
pub spec fn lists(field: [u8], heading: [u8], numbers: [Int]) -> Bool {
  words = field.word_list()
  heading.word_list().is_prefix_of(words)
    and read_words(words[heading.word_list().size..]) == numbers
}

pub fn ranges_field(label: Str, numbers: [Number]) -> Text {
  require label.size < label_width
  claim lists(result.bytes, label.bytes, numbers)

  field(label, ranges.print(numbers))
}
