// The words, strings and bracketed lists that drafts and sample calls are both made of.
import json
import scan { Scanner }

const name_bytes = ascii_set_where(c => c is 'a'..='z' | 'A'..='Z' | '0'..='9' | '_')

// How deep a type or a value may nest. Without a limit, the stack would set one.
pub const max_nesting = 100

pub fn scanner(text: Str) -> Scanner { scan.new(text, scan.Comments { line: "//" }) }

// Skips spaces and comments, and returns the offset of what follows them.
pub fn next_offset(edit input: Scanner) -> Size {
  _ = input.skip_to_token()
  input.offset()
}

pub fn eat_keyword(edit input: Scanner, keyword: Str) -> Bool {
  input.eat_keyword(keyword, name_bytes)
}

// `wanted` describes the name for an error, as in "a parameter's name".
pub fn read_name(edit input: Scanner, wanted: Str) -> Text {
  start = next_offset(edit input)
  name = input.eat_while(name_bytes)
  if name.is_empty() or name[0].is_digit() { fail input.error_at(start, "expected {wanted}") }
  name
}

// Reads a string in double quotes, with JSON's escapes.
pub fn read_string(edit input: Scanner) -> Text {
  start = next_offset(edit input)
  if not input.eat("\"") { fail input.error("expected a string") }

  while not input.eat("\"") {
    _ = input.eat("\\")
    if input.next() is none | some('\n') { fail input.error_at(start, "this string isn't closed") }
  }

  // Decoding would turn each of these into U+FFFD.
  written = input.text_since(start)
  if json.has_lone_surrogate(written) {
    fail input.error_at(start, "this string has half a surrogate pair")
  }

  json.try_decode<Text>(written)
    else fail input.error_at(start, "this string has a bad escape or a control character")
}

// Writes a string as `read_string` reads it, with nothing in it that a terminal would act on.
pub fn quote(text: Str) -> Text {
  var quoted = ""
  for char in json.quote(text).chars {
    if char.is_unsafe_to_print() and Int(char) <= 0xffff {
      quoted.add("\\u{Int(char).hex(4)}")
    } else {
      quoted.push_char(char)
    }
  }

  quoted
}

// Consumes what follows an item of a list, which is a comma, or else `close` has to be next.
pub fn end_item(edit input: Scanner, close: Str) {
  if not input.eat_token(",") and not input.rest.starts_with(close) {
    fail input.error("expected `,` or `{close}`")
  }
}
