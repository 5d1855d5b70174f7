# Notes

## Rules that always hold
1. Applying a match's bindings and adaptations gives exactly the signature that I asked for, by conversions that I declared.
2. A variable stands for one type throughout a match.
3. Renaming type variables, in the query, an operation or a conversion, never changes the results.
4. Exact matches rank ahead of adapted ones, and cheaper adaptations ahead of dearer ones.
5. No operation that fits within my limits is missed, and each comes with its cheapest adaptation.
6. A search stays within my limits, and never passes off a partial answer as a whole one.
7. However many conversions there are to list, I still get the matches that need none.
8. Stray punctuation in text gives an error, and never becomes part of a name.

## Other rules
- No input or output goes unused, so an operation has to have as many of each as the query.
- Every type that's left open is the type named `_`. A match doesn't show which of them have to agree, and a caller's own tree named `_` looks the same.
- Each operation appears once in the results, with one adaptation, even if others are as good.
- A reordered match keeps ports in place where it easily can, but may not have the fewest moves.
- Operations may share a name or a signature, and each gets its own id. Nothing can be removed from a catalog.
- A name with another number of arguments is another type, so `Tuple<A>` never matches `Tuple<A, B>`.
- In text, `_` alone is refused as a name, since it isn't a wildcard.
- If text has a stray character outside ASCII, the error is at the first one, even if there's another mistake before it.
- Once the conversions are listed, an operation that runs out of its own steps is undecided. It isn't tried again without them.
- An operation whose bindings grow over 1,000 levels deep is undecided too. So is one that needs a guess at the types of 1,000 ports at once, whatever `max_steps` is.
