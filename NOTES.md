# Notes

## Open questions about the spec
- **Are long beginnings worth learning where that costs time?** Here they are, in two cases.
  - A sample in which no pair of bytes is worth joining, such as bare decimal ids, takes as long to train
    as any other, and not a few milliseconds. With 1,000 tenants that's about 50 ms, and keys take 5 bytes
    where they would take 20.
  - A table with many long prefixes is searched, which is slower for the keys that have none. With four
    URLs for each tenant's key, encoding takes 290 ns and not 170, and keys take 11 bytes and not 19.

## What must always hold
1. Any two keys compare the same way after encoding as before, even if one is a prefix of the other.
2. Every key comes back exactly from its encoding, however unlike the sample it is.
3. A table never has more entries than its budget.
4. A search with translated bounds finds the same keys as the original search, no more and no fewer.
5. Bytes that aren't the encoding of a key are refused, and never crash the program.
6. A table that's saved and loaded encodes every key as it did before.
7. An encoding is at most four times its key's size, and never ends in a zero byte.
8. A program that imports the package can be proved and released, even if it keeps a table in a constant,
   or encodes, decodes, searches and takes steps under `must not panic`. The constant's own code has to
   avoid what Stet can't yet prove there, which README.md lists.
9. At every stage of a move, a search's two spans find exactly its keys, each once, and in order if the
   new side is read first. That relies on the caller not skipping keys.
10. A step moves all of its keys exactly, or none.
11. A resumed move answers as the saved one did.
12. Tables that save alike have the same fingerprint, on any machine and in later versions.
13. A sampler never holds more than its capacity, and every offer is equally likely to be held.
14. Advice says "switch" just when the candidate makes the held-out keys smaller, by at least the least
    saving. The candidate isn't trained on the held-out positions.
15. In any table that training returns, a key that starts with a named prefix takes at most four bytes,
    plus four for each byte after that prefix.
16. The same sample, budget and set of named prefixes give the same table. The list's order, its
    repeats and the empty prefix don't matter.
17. Named prefixes that don't fit in the budget, or in 2^20 entries, are refused, with the entries that
    are needed and allowed.

## Other rules
- Keys and encodings are compared byte by byte, unsigned, and a prefix comes before the keys that
  extend it.
- The same keys, in the same order and with the same budget and named prefixes, always give the same
  table, within one version. Another order or a later version may not, so an index has to save its table
  and not train it again.
- A prefix has to be named, or come at least twice in the sample, to be learned.
- A long beginning that different keys share, such as a tenant's id, is looked for and learned whole. That's
  only done if those that fit in the budget would save about 5%, and more than those that don't fit.
- Named prefixes get their entries first, and the sample decides the rest of the budget.
- A named prefix of over 255 bytes is refused. Its position counts repeats and empty prefixes too.
- Training checks the budget, then each named prefix's size, then whether they all fit, and reports the
  first that's bad.
- The empty key is encoded as no bytes.
- A span whose bounds are the wrong way round has no keys, and isn't an error.
- The positions that advice holds out depend only on the sample's size, and are given in ascending order.
- Advice checks the sample's size, then the percentage, then what training checks, and reports the first
  that's bad.
- The width that a refused step needs is that of the refused key, so a later key may need more.
- A key that's bad in several ways gets the first of these reasons: not an old encoding, out of order,
  already moved, too wide.
- No result fits a negative width, so a step with one refuses any batch but the empty one.
- A move can be finished at any stage, and more than once. It can be from a table to the same table.
