import random
import unicode

test "a signature is read as trees" {
  expect parse_signature(" ( Map<geo.Point,'v> , Größe)->'v ") == Signature {
    inputs: [:named("Map", [:named("geo.Point", []), :variable("v")]), :named("Größe", [])],
    outputs: [:variable("v")],
  }
}

test "a signature prints as it was written" {
  text = each("() -> ()", "Int -> 'a", "(List<'a>, Fn<'a, Map<'b, vec3>>) -> ('b, std::string)")
  expect parse_signature(text).text() == text
}

test "malformed text is refused" {
  text =
    each("", "Int", "Int ->", "A, B -> C", "(A,) -> B", "A<> -> B", "'f<A> -> B", "A -> B -> C")
  expect parse_signature(text) fails scan.ParseError { .. }
}

test "a name may have underscores, and start with one" {
  expect parse_type("_a_b<'c_d>") == :named("_a_b", [:variable("c_d")])
}

test "nothing may follow a type, and a space outside ASCII is no part of a name" {
  expect parse_type(each("A B", "A>", "A -> B", "A\u{a0}B", "A\u{3000}B")) fails scan.ParseError {
    ..,
  }
}

test "an error says where it is" {
  expect parse_type("List<_>") fails scan.ParseError { line: 1, column: 6, .. }
}

fn nested(depth: Size) -> Text { "L<".repeat(depth - 1) + "A" + ">".repeat(depth - 1) }

test "a type may nest 100 levels" {
  expect parse_type(nested(100)).text() == nested(100)
  expect parse_type(nested(101)) fails TooDeep {}
}

test "stray punctuation is refused where it stands" {
  (text, column) = each(
    ("List<’a> -> ’a", 6),
    ("(Int，Int) -> Int", 5),
    ("List＜Int＞ -> Int", 5),
    ("'a’ -> Int", 3),
    ("Int -> Int\u{200b}", 11),
  )
  expect error_position(text) == (1, column)
}

test "a stray dot, colon or invisible character is refused where it stands" {
  (text, column) = each(
    ("Int -> Int.", 11),
    ("(x:Int, y:Int) -> Int", 3),
    ("(Int, ...) -> Int", 7),
    ("a..b -> Int", 2),
    ("std:::string -> Int", 4),
    ("::A -> Int", 1),
    ("'a. -> Int", 3),
    ("Int\u{200d} -> Int", 4),
    ("Int\u{fe0f} -> Int", 4),
  )
  expect error_position(text) == (1, column)
}

test "a stray character outside ASCII is reported first, then a stray dot, then other mistakes" {
  expect error_position("(A B) -> C") == (1, 4)
  expect error_position("(A B) -> C.") == (1, 11)
  expect error_position("(A B) -> C.’") == (1, 12)
}

test "a name may have dots, colons, joiners and variation selectors where they belong" {
  text = each(
    "(geo.Point, std::string) -> a.b::c",
    "\u{2764}\u{fe0f} -> \u{d28}\u{d4d}\u{200d}",
    "\u{2764}\u{fe0f}\u{200d}\u{1f525} -> 'a.b::c",
  )
  expect parse_signature(text).text() == text
}

test "an error names a stray character by its code" {
  expect parse_type("A\u{200b}") fails scan.ParseError {
    message: "unexpected character U+200B",
    ..,
  }
}

// The line and column at which a signature is refused.
fn error_position(text: Str) -> (Int, Int)? {
  _ = parse_signature(text) catch scan.ParseError(e) { return (e.line, e.column) }
  none
}

test "a name may have letters, marks, numbers and signs from any script" {
  text = "(Größe, 图像, संख्या) -> (m², °C, Money<€>)"
  signature = parse_signature(text)
  expect signature.inputs.size == 3 and signature.outputs.size == 3
  expect signature.text() == text
}

// Puts a character at each place in a signature of ASCII. One that a name may have there is read
// just as the letter x would be, and any other is refused at that place.
fn expect_everywhere(char: Char, is_for_names: Bool) {
  has_to_follow = Int(char) is 0x200c | 0x200d | 0xfe00..=0xfe0f
  sample = "(Map<_k, 'v>,\n a.B) -> ()"
  for at in 0..=sample.size {
    (text, with_x) = ("{sample[..at]}{char}{sample[at..]}", "{sample[..at]}x{sample[at..]}")
    if not is_for_names or has_to_follow {
      place = scan.position(sample, at)
      expect error_position(text) == (place.line, place.column)
    } else if error_position(with_x) is some(position) {
      expect error_position(text) == position
    } else {
      expect parse_signature(text).text() == parse_signature(with_x).text().replace("x", "{char}")
    }
  }

  if is_for_names {
    shortest = if has_to_follow { "é{char}" } else { "{char}" }
    expect parse_type("é{char}<'{shortest}>") == :named("é{char}", [:variable(shortest)])
  } else {
    expect parse_type("é{char}") fails scan.ParseError { line: 1, column: 2, .. }
  }
}

test "outside ASCII, a name has only categories L, M, N, Sc and So, and the joiners" (seed: u64) {
  var rng = random.new(seed)
  for category in unicode.Category.all {
    ranges = unicode.category_ranges(category.label) else panic("each category has its ranges")
    at = 2 * rng.below(ranges.size / 2)
    code = ranges[at] + rng.below(ranges[at + 1] - ranges[at] + 1)
    if code > 127 and Char.of(u32(code)) is some(char) {
      is_listed = ["L", "M", "N", "Sc", "So"].any(label => category.label.starts_with(label))
      expect_everywhere(char, is_for_names: is_listed or code is 0x200c | 0x200d)
    }
  }
}

test "a name may not have the invisible characters that are like the joiners" {
  for char in "\u{80}\u{ad}\u{200b}\u{200e}\u{2060}\u{feff}".chars {
    expect_everywhere(char, is_for_names: false)
  }
}

// Where a name is refused, counting from 0. It's given by its pattern, in which x is a character of
// ASCII, é is one outside it, and ~ is a joiner or a variation selector.
fn first_mistake(pattern: Str) -> Size? {
  padded = " {pattern.replace("é", "e")} "
  if [" ~", "x~", ".~", ":~"].filter_map(stray => padded.find_bytes(stray)).min() is some(at) {
    return at
  }

  var rest = padded.replace("e", "x").replace("~", "x")
  for _ in 0..pattern.size { rest = rest.replace("x.x", "xxx").replace("x::x", "xxxx") }
  rest[1..].find_in(ascii_set(".:"))
}

test "each name of up to five characters is read whole, or refused at its mistake" {
  (before, after) = each(("", " -> A"), ("A -> ", ""), ("(A, '", ") -> A"), ("L<", "> -> A"))
  var patterns: List<Text> = [""]
  for _ in 0..5 {
    patterns = patterns.flat_map(start => ["x", "é", "~", ".", ":"].map(last => start + last))
    for pattern in patterns {
      text = before + pattern.replace("~", "\u{200d}") + after
      if first_mistake(pattern) is some(at) {
        expect error_position(text) == (1, before.size + at + 1)
      } else {
        expect parse_signature(text).text() == text
      }
    }
  }
}

test "each joiner and variation selector is stray unless it follows a character outside ASCII" {
  for code in [0x200c, 0x200d] + List.filled_by(16, i => 0xfe00 + i) {
    char = Char.of(u32(code)) else panic("these are characters")
    expect_everywhere(char, is_for_names: true)
  }
}
