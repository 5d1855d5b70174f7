# Reviews

## 2027-01-08, at 56c1c21 (after favorites)
**No bug found.**

### What I tried
All of it went through a caller of the public package, which isn't committed.
- 144,000 random catalogs, each with a query built from one of its operations, against a brute-force search written from README.md's rules. They had generic and free conversions, the largest costs, defaults, spare outputs, duplicates, favorites, and varied limits on results, cost, chains and unwired ports. The operations, their order, kinds, costs and wired ports always agreed. Another 1% were too large for the brute force, and were skipped.
- 313,000 searches with `max_steps` from 0 up to the default. Each gave the full answer, less just the operations that it called undecided. Renaming variables changed nothing, and at the default steps favorites changed no fit or adaptation.
- Everyday generic operations among up to 3,500 conversions, operations with up to 2,000 inputs, and 100,000 tied operations with one, ten or all of them marked.
- Stray and invisible characters, types that nest 100, 101 and 100,001 levels, `() -> ()`, and marking ids twice or out of range.

### Gaps for the owner to decide
README.md or NOTES.md allows each of these, so none counts as a bug, but each could hurt a user. Limits are the defaults unless given.
1. **Declaring conversions can lose a match that needs none.** Add `('a, 'b, 'c, 'd, 'c, 'e, 'f, 'f) -> ('a, 'f, 'b, 'd, 'e)`, and declare the 21 `conversions` of tests/everyday.tests at cost 1. The query `(Mask, Vector, Audio, Text, Bool, Color, Audio, Bool) -> (Vector, Mask, Bool)` fails with `Unfinished`, and has found nothing. With `max_chain: 0` it finds the operation, trimmed. Rule 7 reads as if this couldn't happen, but a later line of NOTES.md allows it. I saw it only with six or more variables.
2. **A stray `.` or `:` silently finds nothing.** Add `Int -> Int` and `(Int, Int) -> Int`. The queries `Int -> Int.`, `(x:Int, y:Int) -> Int` and `(Int, ...) -> Int` are all accepted, and give no matches. So does `Int -> Int` with an invisible U+200D or U+FE0F after the first name. README.md allows these characters anywhere in a name, though rule 8 says that stray punctuation gives an error.
3. **Marking an unrelated favorite can make a search fail.** Declare a conversion each way, at cost 1, between every two of `Money<C0>` to `Money<C159>`, and one from `Path` to `Text` at cost 0. Add `round` and `floor`, each `(Money<C0>, Int) -> Money<C0>` with a default for input 1, and `invert: Image -> Image`. With `max_results: 1`, `Money<C0> -> Money<C0>` gives `round`. Mark `invert`, and it fails with `Unfinished`, having found `round`. `floor` is then listed as undecided too, though it fits with no conversion.
4. **A favorite can still be cut off.** Add 20 operations `Image -> Image`, and a favorite `(Image, Float) -> Image` with a default for input 1. `Image -> Image` doesn't return the favorite, although the ticket complains of one that's cut off because it "has one more setting". This is the first open question in NOTES.md.
5. **A wide operation can be undecided with no conversions declared.** README.md only warns of this among generic conversions. Add an operation with inputs `'v0` to `'v9` and the same outputs. A query with inputs `T0` to `T9` and outputs `T1` to `T10` plainly doesn't fit, but fails with `Unfinished`. With nine variables it's decided. Since a search has no overall limit, 200 such operations with twelve variables took 7 seconds.
6. **Conversions between all pairs of 105 currencies are already too many to list.** With them at cost 1, `Money<C0> -> Money<C0>` leaves `Money<C1> -> Money<C1>` undecided. It's found among 100 currencies, or with `max_chain: 1`, which takes 1 ms.

## 2027-01-08, at b38079e (where the last review didn't look)
**No bug found.**

### What I tried
The callers aren't committed. The main one was a separate project that got the package by `stet add`.
- 15,000 operations with 11 to 18 ports, up to five variables and chains of up to six conversions, against my own exhaustive search. The conversions weren't generic. Costs, numbers of conversions, being in order and wired ports always agreed.
- 183,000 queries built from a known answer through generic conversions, 16,000 of them for operations with 57 to 76 ports. Each ran three times, with the ports and conversions shuffled. Every run that finished found the operation, at the same cost and no more than the known one. 263 queries had a run that was `Unfinished`.
- 25,000 searches made between adding, declaring, marking and copying catalogs. Each agreed with a catalog built afresh, and the printed wires agreed with the match. 200 tasks that searched one catalog got the same answers as searching in turn.
- Hand-built trees with names such as the empty one, `_`, `'a` and `L<A>`, trees 2,000,000 levels deep, searching after a refused call, bindings on each side of 1,000 levels, and every limit at 2^56.
- The tests and test/hard_queries.stet as JavaScript, and the demo with malformed queries.
- 100,000 operations among up to 2,000 conversions to and from one type. The slowest of 309 searches took 5 seconds.

### Gaps for the owner to decide
README.md and NOTES.md rule out none of these, but each could hurt a user. Limits are the defaults unless given.
1. **Reordering can swap values of one type, such as a width and a height.** Add `resize: (Image, Int, Int) -> Image`. The query `(Int, Int, Image) -> Image` sends my first `Int` to its second, and my second to its first. With unwired ports, it happens even if no input has to move. Add `range: (Int, Int, Int) -> (List<Int>, Int)` with defaults for inputs 0 and 2. `(Int, Int) -> (List<Int>, Int)` wires my inputs to 0 and 1, but `(Int, Int) -> (Int, List<Int>)` wires them to 1 and 0. The types are right, but an editor that applies the match would compute something else.
2. **A thousand conversions can be too many to list, if their types share an outer name.** Declare `Ref<C0>` to `Ref<C999>`, each to `Ref<Object>` at cost 1, and add `Text -> Ref<C0>`. `Text -> Ref<Object>` fails with `Unfinished`, and has found nothing. It's found among 800, or with `max_chain: 1`. Without the `Ref<…>`, it's found among 2,000 in 1 ms.
3. **An operation with one variable and three ports can be undecided.** README.md warns of two or more variables on about ten ports. Declare a conversion each way between `Variant` and each of `T0` to `T999`, and then the 21 `conversions` of tests/everyday.tests, all at cost 1. Add `append: (List<'a>, 'a) -> List<'a>`. `(Variant, List<T1>) -> T2` fails with `Unfinished`. With ten times the steps it finds `append`, at cost 5, in 33 ms.
4. **A search can fail although exact matches fill the list, depending on the order of adding.** To the catalog of gap 3, add 40 operations that have just the query's signature. The search still fails with `Unfinished`, having found 20 exact matches that `append` couldn't displace. It succeeds if the 40 are added before `append`, but not if only 39 are.
5. **Generic conversions take quadratic memory, which no limit bounds.** Declare a conversion each way between `'a` and each of `W0<'a>` to `W9999<'a>`. That takes 2.8 GB and 4 seconds, before any search. With 1,000 such types it takes 21 MB.
