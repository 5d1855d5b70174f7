# sigsearch
A Stet package that finds operations by their types. You say what you have and what you want, and it returns the operations that fit, best first, each with the variable bindings, reordering, defaults and conversions that make it fit.

Add it with `stet add DIR local/sigsearch`, where DIR is this folder.

```stet
import local/sigsearch { Catalog, parse_signature, parse_type }

fn main() {
  var catalog = Catalog.new()
  catalog.add("blur", parse_signature("(Image, Float) -> Image"))
  catalog.add("repeat", parse_signature("(Int, 'a) -> List<'a>"))
  catalog.add("pixelate", parse_signature("(Int, Image) -> Image"))
  catalog.add_conversion("to_float", parse_type("Int"), parse_type("Float"), cost: 1)
  catalog.add_conversion("stack", parse_type("List<Image>"), parse_type("Image"), cost: 5)

  for found in catalog.search(parse_signature("(Int, Image) -> Image")) {
    Console.print("{found}")
  }
}
```
```text
pixelate: (Int, Image) -> Image  [exact]
blur: (Image, Float) -> Image  [converted, cost 1]
  your input 0 -> to_float -> its input 1
  your input 1 -> its input 0
repeat: (Int, 'a) -> List<'a>  [converted, cost 5]
  'a = Image
  its output 0 -> stack -> your output 0
```

demo/main.stet searches a node editor's catalog. Build it with `stet build demo/main.stet -o tmp/demo`, and run `tmp/demo "List<Image> -> Float"`.

## Types
A quote marks a variable, so `List<'t>` is generic and `List<T>` is a list of a type named T. A signature has any number of inputs and outputs, as in `() -> Time` or `Image -> (Image, Mask)`. You can also build the trees yourself, with any names: `Type.named("List", [Type.variable("t")])` and `Signature { inputs, outputs }`. A type that nests over 100 levels fails with `TooDeep`.

In text, the name of a type or a variable is made of letters, digits and `_`. A single `.` or a `::` may stand between two of its other characters, as in `geo.Point` and `std::string`. Any other run of dots and colons, a lone `:` included, gives a `ParseError` at its first character.

A character outside ASCII may be part of a name only if it's a letter, a mark, a number, a currency sign or an "other symbol" (Unicode's categories L, M, N, Sc and So). So `Größe`, `m²`, `°C` and `€` are names. The invisible U+200C, U+200D and U+FE00 to U+FE0F are accepted only straight after a name's character that's outside ASCII. Any other character, such as a curly quote, a full-width comma or a zero-width space, gives a `ParseError` at that character. Nothing is corrected or normalized, so names that merely look alike are different types, as a Latin `A` and a Cyrillic `А` are.

A variable in a query is never bound: it asks for an operation that works for every type. A conversion may be generic, as from `'a` to `List<'a>`. It goes one way, and applies to a whole input or output.

## Defaults and spare outputs
Each of your inputs and outputs gets its own port, and the operation's other ports are left *unwired*, at no cost. An input may be unwired only if it has a default. Any output may be, but an operation that has outputs needs at least one wired.

```stet
resize = parse_signature("(Image, Filter, Int, Int) -> (Image, Float)")
catalog.add_with_defaults("resize", resize, Map.of_pairs([(1, "bicubic")]))
```
A search for `(Image, Int, Int) -> Image` then finds:
```text
resize: (Image, Filter, Int, Int) -> (Image, Float)  [trimmed]
  your input 1 -> its input 2
  your input 2 -> its input 3
  its input 1 = bicubic
  its output 1 is unused
```

A default is any text, even an empty one, and is handed back uninterpreted. One for an input that doesn't exist, or whose type has a variable in it, fails with an `InvalidDefault` that has the input's number, and nothing is added.

## Matches
A `Match` has the `id` that `add` returned, the operation's `name` and `signature`, `is_favorite`, and an `adaptation`:

| Part | What it holds |
|-|-|
| `bindings` | The type for each of the operation's variables. It has `_` for a type that's left open, as it is for a variable that only unwired outputs have. Any type will do, if you put the same one for every `_` in the match, its steps included. |
| `inputs`, `outputs` | A `Wire` for each of yours, with the operation's `port` that it connects to, and the conversion `steps` in the order that a value takes them. Each step has its `conversion`, `source()` and `target()`. |
| `unwired_inputs` | The `port` and `default` of each input that has no wire, by rising number. |
| `unwired_outputs` | The outputs that have no wire, by rising number. |
| `apply(signature)` | The signature that the operation has once it's adapted, which is your query. It gives none unless each port is wired or listed as unwired, exactly once. |

Favorites aside, matches are ranked by `kind()`: `exact` (the same but for variables' names), `specialized` (only needs bindings), `reordered`, `trimmed` (has unwired ports, and no conversion) and then `converted`. Within a kind they go by lower `cost()`, fewer conversions, fewer unwired ports, and ports in their own order. That means that the wired port numbers rise on each side, so a gap isn't a reordering. Ties go to the operation whose whole signature names more types, then has fewer variables, and then to the one that was added first.

Each operation appears once, with its best adaptation by that order. Of equally good ones, it's the one that wires the earliest inputs, and then the earliest outputs.

A width and a height are never swapped. If two of your inputs have the same type, or their two ports have the same type once bound, the earlier input goes to the earlier port. The same goes for outputs, and with conversions and unwired ports too. This only chooses among equally good adaptations, so it changes no kind, cost or rank, nor which ports are wired.

## Favorites
```stet
id = catalog.add("grayscale", parse_signature("Image -> Image"))
catalog.mark_favorite(id)
```
Its matches then have `is_favorite` set, and print as `[exact, favorite]` or `[converted, cost 1, favorite]`, until you call `catalog.unmark_favorite(id)`. Repeating either call does nothing. An id that no operation has fails with a `NoSuchOperation` that has the `id`, and nothing changes.

A favorite ranks as high as it can while exact matches still come before all others, and cheaper ones before dearer ones. So it goes to the top of its group:
1. The exact matches.
2. All others that cost nothing, whether specialized, reordered, trimmed or converted.
3. A group for each higher cost.

Favorites keep the usual order among themselves, and so do the others. `max_results` cuts the list after that, so a favorite is only cut off by exact matches, cheaper ones or other favorites. The same goes for the matches in an `Unfinished`. A favorite still has to fit within your limits, and is adapted just as it would be otherwise.

## Limits
Pass them as `catalog.search(query, Limits { max_cost: 3 })`.

| Limit | Default | What it bounds |
|-|-|-|
| `max_results` | 20 | The matches returned |
| `max_cost` | none | The total cost of a match's conversions |
| `max_chain` | 2 | The conversions in a row on one wire |
| `max_steps` | 10,000,000 | The work on each operation without conversions, again with them, and on the conversions of each of the query's types |
| `max_unwired` | none | A match's unwired inputs and outputs together |

A search only looks at the *candidates*: the operations that could fit going by their numbers of ports and defaults, and by `max_unwired`. Matching can take exponential time, so a search that runs out of steps fails with `Unfinished`. That lists the `undecided` operations, and has the matches `found` among the rest. To use those anyway, write `catalog.search(query) catch Unfinished(partial) { partial.found }`.

A search starts by finding the matches that `max_chain: 0` would give: the exact, specialized, reordered and trimmed ones. So declaring conversions never loses one of those, and its operation is never `undecided`, even if `max_results` cuts it off.

If those matches fill `max_results` and `max_chain: 0` leaves nothing undecided, the search succeeds, unless a free conversion might bring a favorite into the list. One might if you've declared a conversion of cost 0, whatever its types, a favorite is among the other candidates, and some match is neither exact nor a favorite.

Otherwise the search lists the conversions of the query's types, and tries the other candidates with them. One that then runs out of steps is `undecided`. They all are if the listing runs out of steps, or grows a type over 1,000 levels deep. Conversions between types that have no variables are looked up by their whole types, so they may share an outer name. The default steps are enough for 100,000 such as `Ref<C0>` to `Ref<Object>`, or for those between every two of 500 currencies.

test/large_catalog.stet measured these times, for 100,000 operations with defaults on about half of their inputs. All but the last row are for 200 queries among 600 conversions.

| Searches | Median | Slowest |
|-|-|-|
| For a registered signature, with `max_unwired: 0` | 10 ms | 105 ms |
| The same with no bound | 18 ms | 160 ms |
| The same with 10,000 favorites | 20 ms | 140 ms |
| For a signature less its defaulted inputs and spare outputs | 6.5 ms | 110 ms |
| When all 100,000 operations fit | 490 ms | 550 ms |

A candidate that doesn't fit without conversions may be tried twice, which up to doubles its time.

Operations with two or more variables on about ten ports, among generic conversions, can need more than the default steps, and spare ports make that likelier. So can smaller ones once `max_chain` is raised. So can reordering some 270 inputs of one type, if any port is unwired.

Nothing limits a search as a whole, since each operation and each of the query's types has its own steps. Giving up on conversions that multiply without end took up to a second and 550 MB. Twelve inputs whose conversions each stopped short of the limit took 7 seconds and 1.1 GB. If strangers supply the catalog or the query, lower `max_steps` and limit their sizes.

## What's proved
The proofs say that the matches you get swap no values, and are in order and within your limits on results, cost, chains and unwired ports. That a search finds every operation that fits, each with its best adaptation, is only partly proved: the *solver*, which looks for one operation's adaptation, is only tested for that.

These hold for the matches that `search` returns, and for those in an `Unfinished`.
- Each has the name and signature that were added under its id, and no operation appears twice. It's a favorite just when that id is marked.
- Each unwired input has the default that was added for that very input. The unwired ports are listed by rising number, and there are at most `max_unwired`. If the operation has outputs, at least one is wired.
- None swaps two of your inputs, or two of your outputs, if they have the same type or their ports do once bound.
- Each uses only conversions that you declared, at most `max_chain` on a wire. `cost()` is the sum of their costs, and is within `max_cost`.
- They're in the order given above, with every tie-break, so exact ones come first and `cost()` never falls. The tie-break on fewer variables counts a match's bindings, and it's only tested that there's one for each variable.
- A favorite is ahead of every match that isn't one, unless that match is cheaper, or is exact when the favorite isn't. Favorites keep the usual order among themselves, and so do the others.
- There are at most `max_results`, and they're the best of those found. One is left out only if the list is full of matches that rank at least as high.
- A match is called exact just when it has no unwired port, its wires are in order with no conversions, and its bindings only rename variables. It's called trimmed just when it has an unwired port and no conversion.
- When `apply` gives a signature, each port either has one wire or is listed once as unwired, each conversion takes just the type that it's handed, and each variable of the operation stands for one type on all its wired ports.

A default is only accepted for an input that exists and has no variable, and a refusal adds no operation. That valid defaults, operations, conversions and queries are always accepted is only tested.

Marking or unmarking changes the mark of just that operation, and no other call changes any. It's refused just when no operation has the id, and then names the id and changes nothing.

A search tries the candidates without conversions, and then those that are left with the chains of conversions from each of the query's types. Each time, it rules out candidates by the outermost name of each port's type, and gives the rest to the solver.
- Every candidate is tried without conversions, whatever its number of ports, unless the search gives up on the query itself even with `max_chain: 0`. If the solver then finds a match, that's used, and the operation isn't `undecided`.
- No other candidate is skipped if you've declared conversions. It's ruled out with them, or the solver's answer with them is used, or it's listed as `undecided`. The one exception is where its first try finished, and the list is full of matches that no declared conversion could put it ahead of. Only candidates are ever `undecided`.
- A candidate is only ruled out if the listed chains can't make it fit, or if it would cost more than `max_cost` or than every match in a full list. It's only tested that no chain is missing, and that types are translated correctly into the form that the search works on.
- If an `Unfinished` has a full list of matches with no conversions, then something was given up on even without conversions, or else a favorite is `undecided`, a conversion is free, and some match is neither exact nor a favorite.
- `Unfinished` is only given when listing the chains or solving gave up. It names at least one operation, and none that's among its matches.

**Checked on every call:** applying each returned match gives exactly the query, and so each input has just one wire or default. The search would panic otherwise, and it's proved that no match skips the check.

**Only tested:**
- The solver finds an adaptation whenever there is one, and finds the best, down to which ports are wired. Random catalogs are compared with two slow searches. One tries every binding to small types. The other handles types of any size, and has to give the same operations, at the same costs, with the same ports wired and in the same order. Those operations have up to four variables, and up to six ports with three conversions in a row, or ten ports with two.
- Marking favorites changes neither which operations fit nor their adaptations, even when steps run out.
- Every variable gets a binding, even one that only unwired outputs have.
- Renaming variables changes nothing but their names in the results, even when steps run out.
- `max_steps` bounds the work on each operation and query type, and running out changes no other operation's match.
- The first try gives just what a search with `max_chain: 0` does, whatever conversions are declared.
- The default steps are enough for a sample of everyday generic operations and conversions, and for the numbers of conversions given under Limits.
- A search ends, and doesn't panic. The proofs cover the calls that return or fail, and assume that `cost()` and `kind()` return.
- The default limits, the limits on depth, printing matches, and reading and printing types, including which characters a name may have, and where.
