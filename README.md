# sigsearch
This Stet package finds operations by their types. It's for a node editor or a plugin catalog, whose users often know what they have and what they want, but not the name of the operation that does it. A search returns the operations that fit, best first, and says how to wire each one up.

## Running a search
Run `stet add DIR local/sigsearch` in your project, where DIR is this folder. Then add your operations to a `Catalog`, declare any conversions between types, and search it with the signature that you want, which is called the *query*. An operation's inputs and outputs are its *ports*.

```stet
import local/sigsearch { Catalog, parse_signature, parse_type }

fn main() {
  var catalog = Catalog.new()
  catalog.add("blur", parse_signature("(Image, Float) -> Image"))
  catalog.add("repeat", parse_signature("(Int, 'a) -> List<'a>"))
  catalog.add("pixelate", parse_signature("(Int, Image) -> Image"))
  catalog.add_conversion("to_float", parse_type("Int"), parse_type("Float"), cost: 1)
  catalog.add_conversion("stack", parse_type("List<Image>"), parse_type("Image"), cost: 5)

  for found in catalog.search(parse_signature("(Int, Image) -> Image")) {
    Console.print("{found}")
  }
}
```
Save that as main.stet, and `stet run main.stet` prints:
```text
pixelate: (Int, Image) -> Image  [exact]
blur: (Image, Float) -> Image  [converted, cost 1]
  your input 0 -> to_float -> its input 1
  your input 1 -> its input 0
repeat: (Int, 'a) -> List<'a>  [converted, cost 5]
  'a = Image
  its output 0 -> stack -> your output 0
```

`pixelate` fits as it is. `blur` fits once your inputs change places and the `Int` becomes a `Float`. `repeat` fits with `Image` for its variable, once its list is stacked into one image.

A search that takes too much work fails with `Unfinished`, and [Limits](#limits) says what to do then. [What's proved](#whats-proved) says what you can rely on.

For a larger example, demo/main.stet searches a node editor's catalog. Build it with `stet build demo/main.stet -o tmp/demo`, and run `tmp/demo "List<Image> -> Float"`.

## Types
A quote marks a variable, so `List<'t>` is generic and `List<T>` is a list of a type named T. A signature has any number of inputs and outputs, as in `() -> Time` or `Image -> (Image, Mask)`. You can also build the trees yourself, with any names: `Type.named("List", [Type.variable("t")])` and `Signature { inputs, outputs }`. A type that nests over 100 levels fails with `TooDeep`.

In text, the name of a type or a variable is made of letters, digits and `_`. A single `.` or a `::` may stand between two of its other characters, as in `geo.Point` and `std::string`. Any other run of dots and colons, a lone `:` included, gives a `ParseError` at its first character.

A character outside ASCII may be part of a name only if it's a letter, a mark, a number, a currency sign or an "other symbol" (Unicode's categories L, M, N, Sc and So). So `Größe`, `m²`, `°C` and `€` are names. The invisible U+200C, U+200D and U+FE00 to U+FE0F are accepted only straight after a name's character that's outside ASCII. Any other character, such as a curly quote, a full-width comma or a zero-width space, gives a `ParseError` at that character. Nothing is corrected or normalized, so names that merely look alike are different types, as a Latin `A` and a Cyrillic `А` are.

A variable in a query is never bound: it asks for an operation that works for every type. A conversion may be generic, as from `'a` to `List<'a>`. It goes one way, and applies to a whole input or output.

## Defaults and spare outputs
Each of your inputs and outputs gets its own port, and the operation's other ports are left *unwired*, at no cost. An input may be unwired only if it has a default. Any output may be, but an operation that has outputs needs at least one wired.

```stet
resize = parse_signature("(Image, Filter, Int, Int) -> (Image, Float)")
catalog.add_with_defaults("resize", resize, Map.of_pairs([(1, "bicubic")]))
```
A search for `(Image, Int, Int) -> Image` then has this among its matches:
```text
resize: (Image, Filter, Int, Int) -> (Image, Float)  [trimmed]
  your input 1 -> its input 2
  your input 2 -> its input 3
  its input 1 = bicubic
  its output 1 is unused
```

A default is any text, even an empty one, and is handed back uninterpreted. One for an input that doesn't exist, or whose type has a variable in it, fails with an `InvalidDefault` that has the input's number, and nothing is added.

## Matches
A `Match` has the `id` that `add` returned, the operation's `name` and `signature`, `is_favorite`, and an `adaptation`:

| Part | What it holds |
|-|-|
| `bindings` | The type for each of the operation's variables. It has `_` for a type that's left open, as it is for a variable that only unwired outputs have. Any type will do, if you put the same one for every `_` in the match, its steps included. |
| `inputs`, `outputs` | A `Wire` for each of yours, with the operation's `port` that it connects to, and the conversion `steps` in the order that a value takes them. Each step has its `conversion`, `source()` and `target()`. |
| `unwired_inputs` | The `port` and `default` of each input that has no wire, by rising number. |
| `unwired_outputs` | The outputs that have no wire, by rising number. |
| `apply(signature)` | The signature that the operation has once it's adapted, which is your query. It gives none unless each port is wired or listed as unwired, exactly once. |

Favorites aside, matches are ranked by `kind()`, in this order:
1. An `exact` match has the query's signature, apart from the names of its variables.
2. A `specialized` one only needs its variables bound.
3. A `reordered` one has its ports in another order.
4. A `trimmed` one has unwired ports, and no conversion.
5. A `converted` one has at least one conversion.

Within a kind they go by lower `cost()`, fewer conversions, fewer unwired ports, and ports in their own order. That means that the wired port numbers rise on each side, so a gap isn't a reordering. Ties go to the operation whose whole signature names more types, then has fewer variables, and then to the one that was added first.

Each operation appears once, with its best adaptation by that order. Of equally good ones, it's the one that wires the earliest inputs, and then the earliest outputs.

A width and a height are never swapped. If two of your inputs have the same type, or their two ports have the same type once bound, the earlier input goes to the earlier port. The same goes for outputs, and with conversions and unwired ports too. This only chooses among equally good adaptations, so it changes no kind, cost or rank, nor which ports are wired.

## Favorites
```stet
id = catalog.add("grayscale", parse_signature("Image -> Image"))
catalog.mark_favorite(id)
```
That operation's matches then have `is_favorite` set, and print as `[exact, favorite]` or `[converted, cost 1, favorite]`, until you call `catalog.unmark_favorite(id)`. Repeating either call does nothing. An id that no operation has fails with a `NoSuchOperation` that has the `id`, and nothing changes.

A favorite ranks as high as it can while exact matches still come before all others, and cheaper ones before dearer ones. So it goes to the top of its group:
1. The exact matches.
2. All others that cost nothing, whether specialized, reordered, trimmed or converted.
3. A group for each higher cost.

Favorites keep the usual order among themselves, and so do the others. `max_results` cuts the list after that, so a favorite is only cut off by exact matches, cheaper ones or other favorites. The same goes for the matches in an `Unfinished`. A favorite still has to fit within your limits, and is adapted just as it would be otherwise.

## Limits
Matching can take exponential time, so a search counts its work in steps, and fails with `Unfinished` if it runs out of them. That error lists the ids of the `undecided` operations, and has the best matches `found` among the rest. Those matches are sound, but an undecided operation might have ranked above them. To use them anyway, import `Unfinished` and catch it:

```stet
matches = catalog.search(query) catch Unfinished(partial) { partial.found }
```

If you need the whole answer, search again with a higher `max_steps`, or allow fewer conversions with a lower `max_chain`. You pass limits as in `catalog.search(query, Limits { max_steps: 100_000_000 })`.

| Limit | Default | What it bounds |
|-|-|-|
| `max_results` | 20 | The matches returned |
| `max_cost` | none | The total cost of a match's conversions |
| `max_chain` | 2 | The conversions in a row on one wire |
| `max_steps` | 10,000,000 | The work on each operation without conversions, again with them, and on the conversions of each of the query's types |
| `max_unwired` | none | A match's unwired inputs and outputs together |

### When the default steps aren't enough
- An operation that passes ten variables from its inputs to its outputs can be undecided, even with no conversions declared.
- A small generic operation, such as `append: (List<'a>, 'a) -> List<'a>`, can be undecided among 2,000 conversions to and from one type.
- Among generic conversions, an operation with two or more variables on about ten ports can be undecided, and spare ports make that likelier. Smaller ones can be too, once you raise `max_chain`.
- An operation that needs some 270 inputs of one type reordered can be undecided, if any of its ports is unwired.

Listing conversions takes few steps if their types have no variables. The default is enough for 100,000 such as `Ref<C0>` to `Ref<Object>`, or those between every two of 500 currencies.

### Which operations are undecided
A search only looks at the *candidates*, which are the operations that could fit going by their numbers of ports and defaults, and by `max_unwired`. It gives them up to two tries.

The first try is without conversions, and finds the matches that `max_chain: 0` would give. So declaring conversions never loses one of those, and its operation is never `undecided`, even if `max_results` cuts it off.

If those matches fill `max_results` and the first try left nothing undecided, the search succeeds, unless a free conversion might bring a favorite into the list. One might if you've declared a conversion of cost 0, whatever its types, a favorite is among the other candidates, and some match is neither exact nor a favorite.

Otherwise the search lists the conversions of the query's types, and gives the other candidates a second try with them. One that then runs out of steps is `undecided`. They all are if the listing runs out of steps, or grows a type over 1,000 levels deep.

### Time and memory
test/large_catalog.stet measured these times, for 100,000 operations with defaults on about half of their inputs. All but the last row are for 200 queries among 600 conversions.

| Searches | Median | Slowest |
|-|-|-|
| For a registered signature, with `max_unwired: 0` | 10 ms | 105 ms |
| The same with no bound | 18 ms | 160 ms |
| The same with 10,000 favorites | 20 ms | 140 ms |
| For a signature less its defaulted inputs and spare outputs | 6.5 ms | 110 ms |
| When all 100,000 operations fit | 490 ms | 550 ms |

A candidate that doesn't fit without conversions may be tried twice, which up to doubles its time.

Declaring many generic conversions takes quadratic memory, and no limit bounds that. It took 23 MB for 2,000 of them, and 216 MB for 6,000.

Nothing limits a search as a whole, since each operation and each of the query's types has its own steps. Giving up on conversions that multiply without end took up to a second and 550 MB. Twelve inputs whose conversions each stopped short of the limit took 7 seconds and 1.1 GB. If strangers supply the catalog or the query, lower `max_steps` and limit their sizes.

## What's proved
You can rely on the matches that you get. Each is checked to give your query, and it's proved that they're in order and within your limits on results, cost, chains and unwired ports. It's only tested that a search finds every operation that fits, each with its best adaptation.

**Checked on every call.** Applying a match gives exactly your query, and the search panics rather than return one that doesn't. It's proved that no match skips this check. It's also proved that a match which passes has each port wired or listed as unwired just once, hands each conversion the type that it takes, and gives each variable one type on all its wired ports.

**Proved of the matches,** whether they're returned or are in an `Unfinished`:
- Each is an operation that you added, with its own defaults and favorite mark, and none appears twice.
- Each uses only conversions that you declared, and `cost()` is the sum of their costs.
- They keep to `max_results`, `max_cost`, `max_chain` and `max_unwired`, and an operation that has outputs has at least one wired.
- None swaps two values of one type, or the values of two ports of one type.
- Each has the `kind()` that its adaptation calls for, and they're in the order given under Matches and Favorites. A match that was found is left out only if the list is full of matches that rank at least as high.

**Proved of the search:**
- No candidate is silently skipped. Each is tried with your conversions or is listed as `undecided`, unless it was matched without them, or no conversion could get it into a full list.
- An operation that's matched without conversions is never `undecided`.
- An `Unfinished` lists at least one operation. Each is a candidate that a try gave up on, unless the search gave up on the query's own types or their conversions. If its list is full of matches with no conversions, then the first try gave up on something, or a free conversion might bring in an undecided favorite.

**Proved of the catalog:**
- A default is accepted only for an input that exists and has no variable, and a refusal adds no operation.
- Marking or unmarking changes just that operation's mark, and no other call changes any. It's refused just when no operation has the id.

The proofs cover the calls that return or fail, and assume that `cost()` and `kind()` return.

**Only tested:**
- A try finds an adaptation whenever there is one, and finds the best. Random catalogs are compared with two slow searches, on operations with up to four variables and ten ports.
- Every variable gets a binding. The tie-break on fewer variables relies on that.
- Renaming variables changes nothing but their names in the results.
- Marking favorites changes neither which operations fit nor their adaptations.
- The first try gives just what a search with `max_chain: 0` does.
- `max_steps` bounds the work, and running out of steps on one operation changes no other's match.
- The default steps are enough for a sample of everyday generic operations, and for the numbers of conversions given under Limits.
- Valid operations, defaults, conversions and queries are accepted, and a search ends without a panic.
- Types are read and printed, and matches are printed, as this page says. The default limits and the limits on depth are as it says too.
