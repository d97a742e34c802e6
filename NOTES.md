# Notes

## Open questions about the spec
- **What's an entry?** Here it's one range. Each range has to share a prefix of at least a byte, so
  no table can have fewer than 256. A smaller budget is refused, since it couldn't be kept.
- **Which order?** Keys are compared byte by byte, unsigned, and a prefix comes before the keys that
  extend it. Encoded keys are whole bytes and are compared in just the same way, with no bit count.
- **Should a repeated key count for more?** It does, so a small sample with repeats is learned key by
  key. That's best if the same keys come again, but new keys of the same kind then hardly shrink, or
  grow. Counting each key once would protect those, and cost an index that has few distinct keys.
- **Should the budget limit memory too?** It only limits entries, and one with a long prefix can take
  6 KB. A limit in bytes would have to give up some long prefixes.
- **Should `decode` take a limit on the size of its key?** It has none, since keys can be of any size.
  So 100 KB of untrusted bytes can decode to 204 MB.

## What must always hold
1. Any two keys compare the same way after encoding as before, even if one is a prefix of the other.
2. Every key comes back exactly from its encoding, however unlike the sample it is.
3. A table never has more entries than its budget.
4. A search with translated bounds finds the same keys as the original search, no more and no fewer.
5. Bytes that aren't the encoding of a key are refused, and never crash the program.
6. A table that's saved and loaded encodes every key as it did before.
7. An encoding is at most four times its key's size, and never ends in a zero byte.
8. A program that imports the package can be proved and released.

## Other rules
- The same keys, in the same order and with the same budget, always give the same table, within one
  version. Another order or a later version may not, so an index has to save its table and not train
  it again.
- A prefix has to come at least twice in the sample to be learned.
- The empty key is encoded as no bytes.
- A span whose bounds are the wrong way round has no keys, and isn't an error.
