# Notes

## What must always hold
1. Any two keys compare the same way after encoding as before, even if one is a prefix of the other.
2. Every key comes back exactly from its encoding, however unlike the sample it is. Bytes that aren't
   the encoding of a key are refused, and never crash the program.
3. An encoding is at most four times its key's size, so the empty key's is empty, and it never ends in
   a zero byte. In any table that training returns, a key that starts with a named prefix takes at most
   four bytes, plus four for each byte after that prefix.
4. A search with translated bounds finds the same keys as the original search, no more and no fewer.
5. A table never has more entries than its budget. Named prefixes that don't fit in that, or in 2^20
   entries, are refused, with the entries that are needed and allowed.
6. Within one version, the same keys in the same order, with the same budget and set of named prefixes,
   give the same table. The order of the prefixes, their repeats and the empty one don't matter.
7. A table that's saved and loaded encodes every key as it did before. Tables that save alike have the
   same fingerprint, on any machine and in later versions.
8. A program that imports the package can be proved and released, even if it keeps a table in a constant,
   or encodes, decodes, searches and takes steps under `must not panic`. The constant's own code has to
   avoid what Stet can't yet prove there, which README.md lists.
9. At every stage of a move, a search's two spans find exactly its keys, each once, and in order if the
   new side is read first. That relies on the caller not skipping keys.
10. A step moves all of its keys exactly, or none.
11. A resumed move answers as the saved one did.
12. A sampler never holds more than its capacity, and every offer is equally likely to be held.
13. Advice says "switch" just when the candidate makes the held-out keys smaller, by at least the least
    saving. The candidate isn't trained on the held-out positions.

## Other rules
- A prefix has to be named, or come at least twice in the sample, to be learned.
- Training only takes up the long beginnings that different keys share if those that fit in the budget
  would save about 5%, and more than those that don't fit.
- Training checks the budget, then each named prefix's size, then whether they all fit, and reports the
  first that's bad. Advice checks the sample's size and then the percentage before those.
- The position of a named prefix that's too long counts repeats and empty prefixes too.
- A span whose bounds are the wrong way round has no keys, and isn't an error.
- The positions that advice holds out depend only on the sample's size, and are given in ascending order.
- A key that's bad in several ways gets the first of these reasons from a step: not an old encoding, out
  of order, already moved, too wide.
- No result fits a negative width, so a step with one refuses any batch but the empty one.
- A move can be finished at any stage, and more than once. It can be from a table to the same table.
