// Reads the words in a routine: names and keywords.
import scan { Scanner }
import unicode
import ./errors { error_at, error_here }

const joins = ascii_set("-_")

// Reads a step's name, which is either some words or any text in double quotes. `has_change` says
// whether a change is written in the step's duration.
pub fn read_name(edit input: Scanner, has_change: Bool) -> Text {
  _ = input.skip_to_token()
  start = input.offset()
  name = if input.eat(`"`) {
    read_quoted(edit input, start)
  } else {
    read_words(edit input, has_change)
  }

  if name.is_empty() { fail error_at(input, start, :expected_name) }
  name
}

fn read_quoted(edit input: Scanner, quote_offset: Size) -> Text {
  name = input.eat_until('"')
  if not input.eat(`"`) { fail error_at(input, quote_offset, :unclosed_quote) }
  name
}

fn read_words(edit input: Scanner, has_change: Bool) -> Text {
  claim input.remaining() <= old input.remaining()

  var words = List<Str>()
  while not is_at_keyword(input, "between") and eat_word(edit input) is some(word) {
    refuse_keywords(input, word, has_change)
    words.push(word)
  }

  // "30s rest in between" would silently be a step named "rest in".
  if words.last() is some(last)
      and last.equals_no_case_ascii("in")
      and is_at_keyword(input, "between") {
    _ = input.skip_to_token()
    fail error_here(input, :in_before_between)
  }

  words.join(" ")
}

// Looks at each part of the word that was just read. Taken as a name, "30s+5s on per-set" would
// silently climb with the wrong repeat, and "10s rest in-between" would follow the last round too.
fn refuse_keywords(input: Scanner, word: Str, has_change: Bool) {
  // Calling `input.offset()` here would shut out an importer that says `must not panic`.
  proved require word.size <= input.text.size - input.rest.size

  var unread = word.bytes
  loop {
    offset = input.offset() - unread.size
    part = unread[..(unread.find_in(joins) else unread.size)]
    if has_change and part.equals_no_case_ascii("per") {
      fail error_at(input, offset, :per_in_name)
    }

    if part.equals_no_case_ascii("between") and part.size < word.size {
      fail error_at(input, offset, :joined_between)
    }

    if part.equals_no_case_ascii("inbetween") {
      fail error_at(input, offset + "in".size, :joined_between)
    }

    if part.size == unread.size { return }
    unread = unread[part.size + 1..]
  }
}

// Reads the word between a count and its bracket, as in 3x set(…).
pub fn read_repeat_name(edit input: Scanner) -> Str? { eat_word(edit input) }

// Each step is tried for several keywords, and the first letter rules most of them out. This is
// inlined so that those tries cost very little.
pub inline fn eat_keyword(edit input: Scanner, keyword: Str) -> Bool {
  var ahead = copy input
  if ahead.skip_to_token()?.lower_ascii() != keyword.get(0)?.lower_ascii() { return false }

  is_found = eat_word(edit ahead) is some(word) and word.equals_no_case_ascii(keyword)
  if is_found { input = ahead }
  is_found
}

fn is_at_keyword(input: Scanner, keyword: Str) -> Bool {
  var ahead = copy input
  eat_keyword(edit ahead, keyword)
}

// Skips whitespace, and says whether a word comes next.
pub fn is_at_word(edit input: Scanner) -> Bool {
  _ = input.skip_to_token()
  is_at_letter(input)
}

pub fn eat_word(edit input: Scanner) -> Str? {
  claim input.remaining() <= old input.remaining()
  claim if result is not none { input.remaining() < old input.remaining() }
  claim if result is some(word) { word.size <= input.offset() }

  if not is_at_word(edit input) { return none }
  start = input.offset()
  _ = input.next()
  loop {
    _ = input.eat_chars_while(continues_word)
    if not eat_hyphen(edit input) { return input.text_since(start) }
  }
}

// Consumes the hyphen in "push-ups", but not the minus sign in "per set-5s".
fn eat_hyphen(edit input: Scanner) -> Bool {
  var ahead = copy input
  ahead.eat("-") and is_at_letter(ahead) and input.eat("-")
}

fn is_at_letter(input: Scanner) -> Bool { input.peek() is some(c) and unicode.is_letter(c) }

// A word has no digits, or else "30s on x4" and "30s on-5s" would silently be one 30s step each.
// Many scripts need marks or joiners to spell an ordinary word.
fn continues_word(c: Char) -> Bool {
  unicode.is_letter(c)
    or c is '_' | '\'' | '’' | '\u{200c}' | '\u{200d}'
    or unicode.category(c) is :nonspacing_mark | :spacing_mark
}
