// Reads types and signatures from text, such as "(List<'a>, Int) -> 'a".
import scan
import unicode
import ./types { Signature, Type }

// How many levels a type may nest, which keeps the recursions over it within the stack.
pub const max_type_depth = 100

pub fn parse_type(text: Str) -> Type {
  var input = scanner_for(text)
  parsed = read_type(edit input)
  input.expect_end()
  parsed
}

pub fn parse_signature(text: Str) -> Signature {
  var input = scanner_for(text)
  inputs = read_side(edit input)
  input.expect_token("->")
  outputs = read_side(edit input)
  input.expect_end()
  Signature { inputs, outputs }
}

// Refuses stray characters before anything is read, so that the error points at one wherever it is,
// even inside an arrow.
fn scanner_for(text: Str) -> scan.Scanner {
  check_outside_ascii(text)
  check_separators(text)
  scan.new(text)
}

// The message gives a stray character's code, since it may be invisible or look like ASCII.
fn check_outside_ascii(text: Str) {
  var previous: Char = ' '
  for (at, char) in unicode.char_indices(text) {
    is_allowed = if is_modifier(char) { Int(previous) > 127 } else { is_name_char(char) }
    if Int(char) > 127 and not is_allowed {
      fail scan.new(text).error_at(at, "unexpected character U+{Int(char).hex(4).upper_ascii()}")
    }

    previous = char
  }
}

fn check_separators(text: Str) {
  var input = scan.new(text)
  loop {
    before = input.eat_chars_while(is_name_char)
    start = input.offset()
    run = input.eat_chars_while(is_separator)
    if run.is_empty() {
      _ = input.next() else return
      continue
    }

    is_inside = not before.is_empty() and input.peek() is some(after) and is_name_char(after)
    if not (is_inside and run is "." | "::") {
      fail input.error_at(start, "a name may have . or :: only between two other characters")
    }
  }
}

fn read_side(edit input: scan.Scanner) -> List<Type> {
  if not input.eat_token("(") { return [read_type(edit input)] }
  if input.eat_token(")") { return [] }
  read_list(edit input, closer: ")")
}

fn read_list(edit input: scan.Scanner, closer: Str) -> List<Type> {
  var items: List<Type> = [read_type(edit input)]
  while input.eat_token(",") { items.push(read_type(edit input)) }
  input.expect_token(closer)
  items
}

fn read_type(edit input: scan.Scanner) -> Type {
  max_depth max_type_depth

  if input.eat_token("'") { return :variable(read_name(edit input)) }
  name = read_name(edit input)
  :named(name, if input.eat_token("<") { read_list(edit input, closer: ">") } else { [] })
}

fn read_name(edit input: scan.Scanner) -> Text {
  _ = input.skip_to_token()
  start = input.offset()
  name = input.eat_chars_while(char => is_name_char(char) or is_separator(char))
  if name.is_empty() { fail input.error("expected a type") }

  // Whoever writes this wants a wildcard, and a type of that name would silently match nothing.
  if name == "_" {
    fail input.error_at(start, "expected a type, and _ isn't a wildcard")
  }

  name
}

fn is_name_char(char: Char) -> Bool {
  if Int(char) <= 127 { return char is 'a'..='z' | 'A'..='Z' | '0'..='9' | '_' }

  match unicode.category(char) {
    :nonspacing_mark | :spacing_mark | :enclosing_mark => true
    :decimal_number | :letter_number | :other_number => true
    :currency_symbol | :other_symbol => true
    :format => is_modifier(char)
    else => unicode.is_letter(char)
  }
}

fn is_separator(char: Char) -> Bool { char is '.' | ':' }

// The joiners and variation selectors, which are invisible, but which some scripts and emoji need.
fn is_modifier(char: Char) -> Bool { char is '\u{200c}' | '\u{200d}' | '\u{fe00}'..='\u{fe0f}' }
