# sigsearch
A Stet package that finds operations by their types. You say what you have and what you want, and it returns the operations that fit, best first, each with the variable bindings, reordering and conversions that make it fit.

Add it with `stet add DIR local/sigsearch`, where DIR is this folder.

```stet
import local/sigsearch { Catalog, parse_signature, parse_type }

fn main() {
  var catalog = Catalog.new()
  catalog.add("blur", parse_signature("(Image, Float) -> Image"))
  catalog.add("repeat", parse_signature("(Int, 'a) -> List<'a>"))
  catalog.add("pixelate", parse_signature("(Int, Image) -> Image"))
  catalog.add_conversion("to_float", parse_type("Int"), parse_type("Float"), cost: 1)
  catalog.add_conversion("stack", parse_type("List<Image>"), parse_type("Image"), cost: 5)

  for found in catalog.search(parse_signature("(Int, Image) -> Image")) {
    Console.print("{found}")
  }
}
```
```text
pixelate: (Int, Image) -> Image  [exact]
blur: (Image, Float) -> Image  [converted, cost 1]
  your input 0 -> to_float -> its input 1
  your input 1 -> its input 0
repeat: (Int, 'a) -> List<'a>  [converted, cost 5]
  'a = Image
  its output 0 -> stack -> your output 0
```

demo/main.stet searches a node editor's catalog. Build it with `stet build demo/main.stet -o tmp/demo`, and run `tmp/demo "List<Image> -> Float"`.

## Types
A quote marks a variable, so `List<'t>` is generic and `List<T>` is a list of a type named T. A signature has any number of inputs and outputs, as in `() -> Time` or `Image -> (Image, Mask)`. You can also build the trees yourself, with any names: `Type.named("List", [Type.variable("t")])` and `Signature { inputs, outputs }`. A type that nests over 100 levels fails with `TooDeep`.

In text, the name of a type or a variable is made of letters, digits, `_`, `.` and `:`. A character outside ASCII may be part of one only if it's a letter, a mark, a number, a currency sign or an "other symbol" (Unicode's categories L, M, N, Sc and So), or one of the joiners U+200C and U+200D. So `Größe`, `m²`, `°C` and `€` are names. Any other, such as a curly quote, a full-width comma or a zero-width space, gives a `ParseError` at that character. Nothing is corrected or normalized, so names that merely look alike are different types, as a Latin `A` and a Cyrillic `А` are.

A variable in a query is never bound: it asks for an operation that works for every type. A conversion may be generic, as from `'a` to `List<'a>`. It goes one way, and applies to a whole input or output.

## Matches
A `Match` has the `id` that `add` returned, the operation's `name` and `signature`, and an `adaptation`:

| Part | What it holds |
|-|-|
| `bindings` | The type for each of the operation's variables. It has `_` for a type that's left open. Any type will do, if you put the same one for every `_` in the match, its steps included. |
| `inputs`, `outputs` | A `Wire` for each of yours, with the operation's `port` that it connects to, and the conversion `steps` in the order that a value takes them. Each step has its `conversion`, `source()` and `target()`. |
| `apply(signature)` | The signature that the operation has once it's adapted, which is your query. |

Matches are ranked by `kind()`: `exact` (the same but for variables' names), `specialized` (only needs bindings), `reordered` and then `converted`. Converted ones go by lower `cost()`, fewer conversions, and ports in their own order. Ties go to the operation that names more types, then has fewer variables, then was added first.

## Limits
Pass them as `catalog.search(query, Limits { max_cost: 3 })`.

| Limit | Default | What it bounds |
|-|-|-|
| `max_results` | 20 | The matches returned |
| `max_cost` | none | The total cost of a match's conversions |
| `max_chain` | 2 | The conversions in a row on one wire |
| `max_steps` | 10,000,000 | The work on each operation, and on the conversions of each of the query's types |

Matching can take exponential time, so a search that runs out of steps fails with `Unfinished`. That lists the `undecided` operations, and has the matches `found` among the rest. To use those anyway, write `catalog.search(query) catch Unfinished(partial) { partial.found }`.

A search starts by listing the conversions of the query's types. If that runs out of steps, or grows a type over 1,000 levels deep, you still get the matches that `max_chain: 0` would give: the exact, specialized and reordered ones. Every other operation with the query's number of inputs and outputs is then `undecided`. The search succeeds if there's no such operation. It also succeeds if the matches fill `max_results` and `max_chain: 0` leaves nothing undecided, since no converted match could displace them.

With 100,000 operations and 600 conversions, a search typically took 3.5 ms, and the slowest 25 ms. Operations with three or more variables on about ten ports, among generic conversions, can need more than the default steps. So can smaller ones once `max_chain` is raised.

Nothing limits a search as a whole, since each operation and each of the query's types has its own steps. Giving up on conversions that multiply without end took up to a second and 550 MB. Twelve inputs whose conversions each stopped short of the limit took 7 seconds and 1.1 GB. If strangers supply the catalog or the query, lower `max_steps` and limit their sizes.

## What's proved
These hold for the matches that `search` returns, and for those in an `Unfinished`.
- Each has the name and signature that were added under its id, and no operation appears twice.
- Each uses only conversions that you declared, at most `max_chain` on a wire. `cost()` is the sum of their costs, and is within `max_cost`.
- They're in the order given above, with every tie-break, so exact ones come first and `cost()` never falls. The proof counts a match's bindings as its operation's variables, and that those agree is only tested.
- There are at most `max_results`, and they're the best of those found. One is left out only if the list is full of matches that rank at least as high.
- A match is called exact just when its wires are all straight and its bindings only rename variables.
- When `apply` gives a signature, each port has one wire, each conversion takes just the type that it's handed, and each variable of the operation stands for one type on all its ports.

A search first lists the chains of conversions from each of the query's types. Then it rules out operations by their summaries, and has a solver look for an adaptation of each of the rest.
- No operation with the query's number of inputs and outputs is skipped. It's ruled out, or the solver's answer for it is used, or it's listed as `undecided`.
- One that's ruled out couldn't have fitted by the chains that were listed, with any bindings or order, unless it cost more than `max_cost` or than every match in a full list. This proof is about the numbered form that types are searched in. Numbering them, and that no chain is missing, are only tested.
- If the chains can't all be listed, each operation with the query's number of inputs and outputs is still tried without conversions, unless the search gives up on the query itself even with `max_chain: 0`. One that isn't a match is `undecided`, unless the list is full of matches that need no conversion and it was decided without them.
- `Unfinished` is only given when listing the chains or solving gave up. It names at least one operation, and none that's among its matches.

**Checked on every call:** applying each returned match gives exactly the query. The search would panic otherwise, and it's proved that no match skips the check.

**Only tested:**
- The solver finds an adaptation whenever there is one, and finds the cheapest. Random catalogs are compared with two slow searches. One tries every binding to small types. The other handles types of any size, and has to give the same operations, at the same costs and in the same order. Those operations have up to six ports and four variables, with up to three conversions in a row.
- Renaming variables changes nothing but their names in the results, even when steps run out.
- `max_steps` bounds the work on each operation and query type, and running out changes no other operation's match.
- When the chains can't all be listed, the matches are just those of `max_chain: 0`, and the search does succeed in the two cases given under Limits.
- The default steps are enough for a sample of everyday generic operations and conversions.
- A search ends, and doesn't panic. The proofs cover the calls that return or fail, and assume that `cost()` and `kind()` return.
- The default limits, the limits on depth, and reading and printing types, including which characters a name may have.
