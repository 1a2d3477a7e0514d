// Reads `per` and `between`, and works out which repeat the word after them means.
import scan { Scanner }
import ./errors { error_at, error_here }
import ./names { eat_keyword, eat_word, is_at_word }
import ./nest { Nest }

// A keyword and the word after it, which is empty if there's none. The offsets count bytes.
data Phrase { offset: Size, word: Str, word_offset: Size }

// The ways to refer to a repeat, as in "per set", "between sets" and "between rounds".
type Wording = per_name | between_name | between_rounds

// Consumes a phrase such as "per set", if one comes next, and returns the depth of that repeat.
pub fn eat_per(edit input: Scanner, nest: Nest) -> Size? {
  claim input.remaining() <= old input.remaining()

  phrase = try eat_phrase(edit input, "per")
  find_repeat(input, nest, phrase, :per_name)
    else fail error_at(input, phrase.word_offset, :unknown_repeat)
}

// Consumes "between", "between rounds" or a phrase such as "between sets", if one comes next. If
// it's accepted, it means the nearest repeat.
pub fn eat_between(edit input: Scanner, nest: Nest) -> Bool {
  phrase = eat_phrase(edit input, "between") else return false
  if phrase.word.equals_no_case_ascii("rounds") {
    // Any repeat has rounds, so this needn't fit a name.
    _ = find_repeat(input, nest, phrase, :between_rounds)
  } else if phrase.word != "" and find_repeat(input, nest, phrase, :between_name) is none {
    // "dribble between cones" isn't a rest at all.
    fail error_at(input, phrase.word_offset, :words_after_between)
  }

  if is_at_word(edit input) { fail error_here(input, :words_after_between) }
  true
}

fn eat_phrase(edit input: Scanner, keyword: Str) -> Phrase? {
  from input

  _ = input.skip_to_token()
  offset = input.offset()
  if not eat_keyword(edit input, keyword) { return none }

  _ = input.skip_to_token()
  word_offset = input.offset()
  Phrase { offset, word: eat_word(edit input) else "", word_offset }
}

// Returns the depth of the nearest repeat whose name fits, or none if no name does. It's refused if
// a rest isn't directly in that repeat, or if the writer most likely meant another.
fn find_repeat(input: Scanner, nest: Nest, phrase: Phrase, wording: Wording) -> Size? {
  depth = try nest.repeats.find_last_where(repeat => fits(wording, phrase.word, repeat.name()))
  if depth < nest.repeats.size - 1 {
    match wording {
      :per_name => {}
      :between_name => fail error_at(input, phrase.word_offset, :repeat_is_further_out)
      :between_rounds => fail error_at(input, phrase.offset, :round_is_further_out)
    }
  }

  // A repeat with no name goes by "round", but mustn't take that word from one around it that was
  // given the name.
  if nest.repeats[depth].given_name is none
      and nest.repeats[..depth].any(outer => outer.given_name is some(name) and is_round(name)) {
    fail error_at(input, phrase.offset, :ambiguous_round)
  }

  depth
}

fn fits(wording: Wording, word: Str, name: Str) -> Bool {
  match wording {
    :per_name => word == name
    :between_name => word.strip_prefix(name) is some("" | "s" | "es")
    :between_rounds => is_round(name)
  }
}

fn is_round(name: Str) -> Bool {
  name.equals_no_case_ascii("round") or name.equals_no_case_ascii("rounds")
}
