# Notes

## Rules that always hold
1. Applying a match's bindings and adaptations gives exactly the signature that I asked for, by conversions that I declared. Every input of the operation gets exactly one value: one of mine, or the default that I declared for that very input.
2. A variable stands for one type throughout a match.
3. Renaming type variables, in the query, an operation or a conversion, never changes the results.
4. Exact matches rank ahead of adapted ones, specialized ones included, and cheaper adaptations ahead of dearer ones. Wherever that allows, a favorite ranks ahead of the other matches. Favorites keep their usual order among themselves, and so do the others.
5. No operation that fits within my limits is missed, whatever its number of ports, and each comes with its best adaptation.
6. A search stays within my limits, and never passes off a partial answer as a whole one.
7. Declaring conversions never loses a match that needs none, and its operation is never undecided.
8. Stray punctuation in text gives an error, and never becomes part of a name.
9. A match never swaps two values of one type, or the values of two ports of one type.
10. An operation is never undecided if it couldn't fit going by its numbers of ports and defaults, and by `max_unwired`.
11. Marking a favorite never changes whether an operation fits, or how it's adapted.

## Other rules
### Catalogs
- Operations may share a name or a signature, and each gets its own id. Nothing can be removed from a catalog.
- If several of an operation's defaults are refused, the error names the first that I gave.

### Types and text
- A name with another number of arguments is another type, so `Tuple<A>` never matches `Tuple<A, B>`.
- In text, `_` alone is refused as a name, since it isn't a wildcard.
- If text has a stray character outside ASCII, the error is at the first one, even if there's another mistake before it. Failing that, the same goes for a stray run of dots and colons.
- A joiner or a variation selector that's accepted is itself a name's character outside ASCII, so another may follow it, as in some emoji.
- Invisible letters and marks other than U+FE00 to U+FE0F, such as U+034F, U+3164 and U+E0100, are accepted anywhere in a name. So one that's pasted after `Int` makes another name.

### Matches
- A reordered match keeps ports in place where it easily can, but may not have the fewest moves.
- A match doesn't show which of its open types have to agree, and my own tree named `_` looks just like an open type.
- A default is printed just as I gave it, even if it's empty or has a line break.
- `apply` sees only a signature, so it doesn't check a default's text, the order of the unwired ports, or that an output is wired.

### Giving up
- An operation that runs out of steps without conversions is still tried with them, and isn't undecided if that finishes.
- An operation whose bindings grow over 1,000 levels deep is undecided. So is one that needs guesses about 1,000 ports at once, at their types or at whether they're wired, whatever `max_steps` is.
- A favorite that's known to stay out of a full list doesn't keep it open. So the search succeeds, even if an operation that isn't a favorite ran out of steps among the conversions. If a favorite does get in, or runs out of steps itself, all such operations stay undecided.
