// Searches a node editor's small catalog, for the signatures on the command line or a few samples.
import sigsearch { Catalog, Limits, parse_signature, parse_type }

const operations: List<(Text, Text)> = [
  ("blur", "(Image, Float) -> Image"),
  ("pixelate", "(Int, Image) -> Image"),
  ("tint", "(Image, Color) -> Image"),
  ("average_color", "Image -> Color"),
  ("split_alpha", "Image -> (Image, Mask)"),
  ("mix", "('a, 'a, Float) -> 'a"),
  ("first", "List<'a> -> 'a"),
  ("count", "List<'a> -> Int"),
  ("stack", "List<Image> -> Image"),
  ("map", "(List<'a>, Fn<'a, 'b>) -> List<'b>"),
]

const samples: List<Text> = [
  "(Image, Float) -> Image",
  "(Float, Color, Image) -> Image",
  "(Fn<'x, Color>, List<'x>) -> List<Color>",
]

fn node_catalog() -> Catalog {
  var catalog = Catalog.new()
  for (name, signature) in operations { catalog.add(name, parse_signature(signature)) }
  catalog.add_conversion("to_float", parse_type("Int"), parse_type("Float"), cost: 1)
  catalog.add_conversion("round", parse_type("Float"), parse_type("Int"), cost: 4)
  catalog.add_conversion("gray", parse_type("Float"), parse_type("Color"), cost: 2)
  catalog.add_conversion("fill", parse_type("Color"), parse_type("Image"), cost: 3)
  catalog.add_conversion("single", parse_type("'a"), parse_type("List<'a>"), cost: 5)
  catalog
}

fn main() {
  catalog = node_catalog()
  arguments = Env.args().map(argument => argument.utf8_lossy())
  for query in if arguments.is_empty() { samples } else { arguments } {
    matches = catalog.search(parse_signature(query), Limits { max_results: 5 })
    Console.print("? {query}")
    for found in matches { Console.print("{found}") }
    Console.print(if matches.is_empty() { "nothing fits\n" } else { "" })
  }
}
