// Item numbers as customs officers read them, such as "1-5, 8, 10-12".
import ./customs_list { Number }
import ./words

pub data Range { first: Number, last: Number } where first <= last

spec fn expanded(ranges: [Range]) -> [Int] {
  ranges.flat_map(range => range_list(range.first, range.last + 1))
}

// Joins each run of consecutive numbers into one range.
fn compress(numbers: [Number]) -> List<Range> {
  claim expanded(result) == numbers

  // No two neighbors could have been one range.
  claim every i in 1..result.size { result[i - 1].last + 1 != result[i].first }

  var ranges = List<Range>()
  for at, number in numbers {
    invariant expanded(ranges) == numbers[..at]
    invariant every i in 1..ranges.size { ranges[i - 1].last + 1 != ranges[i].first }

    if ranges.last() is some(run) and run.last == number - 1 {
      ranges[ranges.size - 1] = Range { first: run.first, last: number }
    } else {
      ranges.push(Range { first: number, last: number })
    }
  }

  ranges
}

// The numbers that a reader takes a text such as "8" or "10-12" to mean.
spec fn read_range(text: [u8]) -> [Int] {
  (before, after) = text.cut('-')
  first = parsed_int(before) else return []
  last = parsed_int(after else before) else return []
  range_list(first, last + 1)
}

// The numbers that a reader takes a text such as "1-5, 8" to mean.
pub spec fn read_back(text: [u8]) -> [Int] {
  text.text_parts(", ").flat_map(part => read_range(part))
}

// The same, for text that may be wrapped over several lines, where only its words count.
pub spec fn read_words(word_list: [List<u8>]) -> [Int] {
  word_list.flat_map(
    word => read_range(if word.ends_with(",") { word[..word.size - 1] } else { word })
  )
}

fn Range.printed(self) -> Text {
  claim (every byte in result.bytes { byte > ' ' })
    and read_range(result.bytes) == range_list(@first, @last + 1)
  claim read_back(result.bytes) == range_list(@first, @last + 1)
  claim result.size > 0 and result.bytes[result.size - 1] is '0'..='9'

  if @first == @last { "{@first}" } else { "{@first}-{@last}" }
}

pub fn print(numbers: [Number]) -> Text {
  // **Exact ranges.** The text expands to these numbers, with none missing, added or repeated.
  claim read_back(result.bytes) == numbers
  claim read_words(result.word_list()) == numbers

  ranges = compress(numbers)
  var text = ""
  for at, range in ranges {
    invariant read_back(text.bytes) == expanded(ranges[..at])
    invariant read_words(text.word_list()) == expanded(ranges[..at])
    invariant at == 0 or read_words((text + ", ").word_list()) == expanded(ranges[..at])
    invariant if at == 0 {
      text.size == 0
    } else {
      text.size > 0 and text.bytes[text.size - 1] is '0'..='9'
    }

    if at > 0 { text.add(", ") }

    proof one_more_word(text.bytes, range.printed().bytes)
    text.add(range.printed())
  }

  text
}

proof fn one_more_word(text: [u8], word: [u8]) {
  require text.size == 0 or text[text.size - 1] == ' '
  require word.size > 0 and word[word.size - 1] != ',' and every byte in word { byte > ' ' }

  claim read_words((text + word).word_list()) == read_words(text.word_list()) + read_range(word)
  claim read_words((text + word + ", ").word_list())
    == read_words(text.word_list()) + read_range(word)

  prove (text + word).word_list() == text.word_list() + [word]
  prove (word + ", ").word_list() == [word + ","]

  words.join_after_space(text, word + ", ")
  prove text + word + ", " == text + (word + ", ")
  prove (text + word + ", ").word_list() == text.word_list() + [word + ","]
}

// Reads ranges as a person types them, with commas or spaces between. Returns none for a mistake.
pub fn parse(typed: Str) -> List<Range>? {
  var ranges = List<Range>()
  for part in typed.replace(",", " ").words() {
    (before, after) = part.cut('-')
    first = try parse_number(before)
    last = try parse_number(after else before)
    if first > last { return none }
    ranges.push(Range { first, last })
  }

  if ranges.is_empty() { none } else { ranges }
}

fn parse_number(digits: Str) -> Number? { Number.of(try digits.parse_digits(10)) }
