// Reads the names in a routine.
import scan { Scanner }
import unicode
import ./errors { error_at, error_here }

// Reads a step's name, which is either some words or any text in double quotes.
pub fn read_name(edit input: Scanner) -> Text {
  _ = input.skip_to_token()
  start = input.offset()
  name = if input.eat(`"`) { read_quoted(edit input, start) } else { read_words(edit input) }
  if name.is_empty() { fail error_at(input, start, :expected_name) }
  name
}

fn read_quoted(edit input: Scanner, quote_offset: Size) -> Text {
  name = input.eat_until('"')
  if not input.eat(`"`) { fail error_at(input, quote_offset, :unclosed_quote) }
  name
}

fn read_words(edit input: Scanner) -> Text {
  var words = List<Str>()
  while eat_word(edit input) is some(word) { words.push(word) }
  words.join(" ")
}

// Skips whitespace, and consumes a word if one comes next.
fn eat_word(edit input: Scanner) -> Str? {
  _ = input.skip_to_token()
  if not unicode.is_letter(try input.peek()) { return none }
  input.eat_chars_while(continues_word)
}

// A word has no digits, or else "30s on x4" and "30s on-5s" would silently be one 30s step each.
// Many scripts need marks or joiners to spell an ordinary word.
fn continues_word(c: Char) -> Bool {
  unicode.is_letter(c)
    or c is '-' | '_' | '\'' | '’' | '\u{200c}' | '\u{200d}'
    or unicode.category(c) is :nonspacing_mark | :spacing_mark
}
