// The pieces that every command is made of: names, keywords, times and values.
import scan { Scanner }
import ./nanos { Nanos }
import ./number
import ./signals { Value }

const max_name_size = 128

const name_bytes = ascii_set_where(c => c.is_letter() or c.is_digit() or c is '_' | '.' | '-')

// A number's sign and exponent can also have a plus.
const token_bytes = ascii_set_where(c => name_bytes.has(c) or c == '+')

pub fn scanner(line: Str) -> Scanner { scan.new(line, scan.Comments { line: "#" }) }

// A `#` that touches what's before it may be part of a value, as in `123#DEADBEEF`, so it mustn't
// hide the rest of the line.
pub fn expect_blank_before_comment(input: Scanner) {
  if input.text.find('#') is some(at) and at > 0 and input.text[at - 1] is not ' ' | '\t' {
    fail input.error_at(at, "a comment needs a space before its #")
  }
}

pub fn eat_keyword(edit input: Scanner, keyword: Str) -> Bool {
  input.eat_keyword(keyword, token_bytes)
}

// This needs no Scanner, so it's cheap enough to ask of every line before it's parsed.
pub inline fn starts_with_keyword(line: Str, keyword: Str) -> Bool {
  rest = line.trim_start().strip_prefix(keyword) else return false
  not (rest.get(0) is some(next) and token_bytes.has(next))
}

pub fn expect_keyword(edit input: Scanner, keyword: Str) {
  if not eat_keyword(edit input, keyword) { fail input.error("expected `{keyword}`") }
}

// Returns where the next token starts, for an error about it.
pub fn next_offset(edit input: Scanner) -> Size {
  _ = input.skip_to_token()
  input.offset()
}

fn starts_name(byte: u8?) -> Bool { byte is some(first) and (first.is_letter() or first == '_') }

pub fn read_name(edit input: Scanner) -> Text {
  start = next_offset(edit input)
  name = input.eat_word(name_bytes)
  if not starts_name(name.get(0)) { fail input.error_at(start, "expected a name") }

  if name.size > max_name_size {
    fail input.error_at(start, "a name can have at most {max_name_size} characters")
  }

  name
}

// Reads a word in double quotes, if a quote comes next. Not even a space may come between them.
pub fn eat_quoted_word(edit input: Scanner) -> Text? {
  if not input.eat_token(`"`) { return none }
  if not starts_name(input.peek_byte()) { fail input.error("expected a word after the quote") }
  word = read_name(edit input)
  if not input.eat(`"`) { fail input.error("expected a closing quote") }
  word
}

pub fn read_time(edit input: Scanner) -> Nanos {
  start = next_offset(edit input)
  nanos.parse(input.eat_word(token_bytes)) else fail input.error_at(
    start,
    "expected a time such as 50ms, in whole nanoseconds from 0s to 4e9s",
  )
}

pub fn read_value(edit input: Scanner) -> Value {
  if starts_name(input.skip_to_token()) { return :word(read_name(edit input)) }

  start = input.offset()
  :number(
    number.parse(input.eat_word(token_bytes))
      else fail input.error_at(start, "expected a number or a word")
  )
}
