test "a signature is read as trees" {
  expect parse_signature(" ( Map<geo.Point,'v> , Größe)->'v ") == Signature {
    inputs: [:named("Map", [:named("geo.Point", []), :variable("v")]), :named("Größe", [])],
    outputs: [:variable("v")],
  }
}

test "a signature prints as it was written" {
  text = each("() -> ()", "Int -> 'a", "(List<'a>, Fn<'a, Map<'b, vec3>>) -> ('b, std::string)")
  expect parse_signature(text).text() == text
}

test "malformed text is refused" {
  text =
    each("", "Int", "Int ->", "A, B -> C", "(A,) -> B", "A<> -> B", "'f<A> -> B", "A -> B -> C")
  expect parse_signature(text) fails scan.ParseError { .. }
}

test "a name may have underscores, and start with one" {
  expect parse_type("_a_b<'c_d>") == :named("_a_b", [:variable("c_d")])
}

test "nothing may follow a type, and a space outside ASCII is no part of a name" {
  expect parse_type(each("A B", "A>", "A -> B", "A\u{a0}B", "A\u{3000}B")) fails scan.ParseError {
    ..,
  }
}

test "an error says where it is" {
  expect parse_type("List<_>") fails scan.ParseError { line: 1, column: 6, .. }
}

fn nested(depth: Size) -> Text { "L<".repeat(depth - 1) + "A" + ">".repeat(depth - 1) }

test "a type may nest 100 levels" {
  expect parse_type(nested(100)).text() == nested(100)
  expect parse_type(nested(101)) fails TooDeep {}
}

test "stray punctuation is refused where it stands" {
  (text, column) = each(
    ("List<’a> -> ’a", 6),
    ("(Int，Int) -> Int", 5),
    ("List＜Int＞ -> Int", 5),
    ("'a’ -> Int", 3),
    ("Int -> Int\u{200b}", 11),
  )
  expect error_position(text) == (1, column)
}

// The line and column at which a signature is refused.
fn error_position(text: Str) -> (Int, Int)? {
  _ = parse_signature(text) catch scan.ParseError(e) { return (e.line, e.column) }
  none
}

test "a name may have letters, marks, numbers and signs from any script" {
  text = "(Größe, 图像, संख्या) -> (m², °C, Money<€>)"
  signature = parse_signature(text)
  expect signature.inputs.size == 3 and signature.outputs.size == 3
  expect signature.text() == text
}
