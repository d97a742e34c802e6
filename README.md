# sortkeys
A trained key compressor whose output sorts in the same order as its input, so an ordered index can
hold and compare its keys without unpacking them. It works on any bytes.

From a sample, it divides all byte strings into ranges that share a prefix, and gives the ranges
alphabetic prefix codes, with shorter codes for busier ones. Encoding repeatedly finds the range of
what's left of a key, writes its code and consumes its prefix.

## Using it
Add this folder to your program with `stet add DIR keys/sortkeys`. Your program proves the claims
that it depends on again, so its first `stet prove` or release takes about a minute.

```stet
import keys/sortkeys

fn main() {
  keys = List.filled_by(1000, n => "customers/europe/{n}/orders")
  table = sortkeys.train(keys.map(key => key.bytes), budget: 1024)

  a = table.encode("customers/europe/17/orders")
  b = table.encode("customers/europe/17/orders/2")
  Console.print("{a.size} bytes, in order: {a < b}")  // 2 bytes, in order: true
  Console.print(table.decode(b).utf8_lossy())  // customers/europe/17/orders/2

  // To scan an index, seek span.start, and go on while span.has(encoded_key).
  span = table.span_with_prefix("customers/europe/1")
  Console.print("{span.has(a)}")  // true
}
```

| Call | What it does |
|-|-|
| `train(sample, budget = 4096)` | Returns a table of at most `budget` entries. It fails if that's under 256. |
| `encode(key)` | Returns the key's encoding. `encode_into(key, edit out)` appends it to a buffer. |
| `decode(encoded)` | Returns the key. It fails if no key has that encoding. |
| `decode_trusted_into(encoded, edit out)` | Appends the key to a buffer, and never fails. It's a little faster. |
| `span_between(low, high)` | Translates a range search. Each bound is `:including(key)`, `:excluding(key)` or `:unbounded`. |
| `span_with_prefix(prefix)` | Translates a prefix search. |
| `to_bytes()`, `Table.from_bytes(saved)` | Save and load a table, with a checksum. |
| `entry_count()` | Says how many ranges the table has. |

demo/main.stet is a small index to start from. Build it with `stet build demo/main.stet -o tmp/demo`.

- **Keep the table with the index.** Encodings from different tables can't be compared. They have no
  checksum either, so a damaged one may be the encoding of another key.
- **A prefix's encoding isn't a prefix of its keys' encodings.** Use `span_with_prefix`.
- **An encoding never ends in a zero byte,** so you can pad them all with zeros to one width. They
  still sort, decode and fall in spans as they did.
- **Bytes that you add after an encoding,** such as a row's id, can put it out of order, unless all
  encodings are first padded to one width.
- **Keys unlike the sample grow,** to at most four times their size.
- **Leave repeats out of a small sample, unless later keys will be those very ones.** Repeated keys
  are learned whole, at the cost of all others. Trained on 1,000 row keys, a table shrinks new ones to
  17% of their size. With each of the 1,000 given ten times, it's 96%, and some kinds of key grow.
- **Limit the size of untrusted bytes before you decode them.** One byte can stand for 2,040.
- **The smallest table takes 75 KB of memory.** Those measured below take 0.3 to 1.5 MB. The budget
  limits entries and not bytes, so with long and varied prefixes, a budget of 4,096 can take over
  10 MB, and a handmade table of that size 25 MB. A table has at most 2^20 entries, whatever the
  budget, and prefixes of at most 255 bytes. Keys can be of any size.
- **Training uses several cores,** and gives the same table on any number of them.

## Size and speed
These are means for a million made-up keys of each kind, on one 2.1 GHz core. Each table has 4,096
entries, was trained in under 0.1 s (on four cores) on 20,000 keys that weren't measured, and loads
in 1 to 5 ms. A lookup is a binary search of all the keys, and its second time includes encoding the
key that it looks for.

| Keys | Bytes | Encoded | Encode | Decode | Trusted | Lookup, plain | Lookup, encoded |
|-|-:|-:|-:|-:|-:|-:|-:|
| URLs | 55.4 | 12.4 | 150 ns | 90 ns | 80 ns | 840 ns | 1,000 ns |
| E-mail addresses | 30.3 | 6.9 | 60 ns | 55 ns | 45 ns | 740 ns | 690 ns |
| Row keys | 47.1 | 7.0 | 80 ns | 50 ns | 40 ns | 780 ns | 690 ns |
| Random UUIDs, as text | 36.0 | 20.0 | 90 ns | 110 ns | 105 ns | 680 ns | 830 ns |

Time is always in proportion to a key's size, but a key that keeps just missing a very long prefix
can take 700 ns a byte. The real paths of a Linux system's files went from 63.4 bytes to 11.7. A
larger budget usually gives shorter keys and slower encoding. To try your own keys, put one on each
line of a file, build with `stet build bench/main.stet -o tmp/bench`, and run `tmp/bench 4096 FILE`.
bench/load.stet times the whole work of four indexes, from training to decoding, which takes about
2.9 s.

## What's proved
These hold for every table, trained or loaded, and for the tuned code that really runs.
- **Any two keys compare the same way before and after encoding,** even if one is a prefix of the
  other. Different keys stay in order however many zeros their encodings are padded with.
- **Every key comes back exactly,** from `decode` or `decode_trusted_into`, padded or not.
- **`decode` refuses all other bytes.** That includes the answers that it settles by the 29 bits after
  each code, without encoding them again.
- **A span has exactly the keys between its bounds, or with its prefix,** once they're encoded, padded
  or not.
- An encoding is at most four times its key's size, and never ends in a zero byte.
- Encoding, decoding and making a span always end, and never panic on any bytes, though they can run
  out of memory. The calls that append leave what's already in the buffer alone.
- A trained table never has more entries than its budget, and training only refuses a budget under 256.
- Training gives sound ranges: they're in order, and each single byte starts one. Each such range has
  a prefix of at least a byte, which all its keys start with.
- A table's plan is its ranges and the lengths of their codes. `to_bytes` saves the plan that the table
  was made from, and tables with the same plan encode alike. Once `from_bytes` has read a plan, it
  refuses it just if it's unsound, and otherwise the table has that plan.

The claims are in sortkeys.stet, apart from those on ranges (core/ranges.stet, core/training.stet) and
on the order of padded keys. That one is in core/format.stet, which says plainly what a key's encoding
is. The automaton, the search and the decoder are each proved to follow it, by the lemmas in
core/proofs/.

## What's checked as it runs
The proofs about `train`, `to_bytes` and `from_bytes` only cover calls that return. Two facts that
they rely on are checked each time, and a bug there would cause a panic, not a wrong table:
- The lengths that training chooses are those of an alphabetic prefix code.
- Building the automaton reaches its states in the order that they were listed.

So are the indexes and sums in those calls that aren't proved safe.

## What's only tested
- **Training, saving and loading end, and don't panic.** They're tried on generated samples, weights and
  plans, on a table of a million entries, and on a key of ten million bytes.
- **A plan's bytes read back as that plan,** which is the one unproved step in saving and loading a
  table. That's tried on generated plans, on one of a million entries, and on a file that the first
  version saved. A saved table that's cut short anywhere, or has a bit changed in any byte, is refused.
- **Training gives the same table on any number of cores.** test/cores.sh compares 16 tables on 1, 2, 3,
  4 and 7. It also gives the same tables as a plain trainer with no shortcuts.
- **Keys like the sample get shorter,** given a large sample with few repeats. No claim is about how
  well they compress. test/large.stet has a limit for each kind of key.
- **A program that imports the package can be released, and can rely on its claims.** test/importer.sh
  proves demo/caller.stet in a project of its own, and that relies on order, round trips, spans and the
  budget. slow/release.sh releases the example above, and is run by hand.
- The codes are the shortest that can be in order, as compared with a search of every tree. They're
  evened out if one would take more than 32 bits.
- Encodings stay as the first version made them, as compared with a plain encoder and some fixed ones.
- The shortcuts are taken: the encoder skips most common beginnings, and `decode` seldom has to
  encode a key again.
