# sortkeys
An ordered index can spend much of its memory on long, similar keys, such as URLs, paths or row keys.
This package shortens such keys, often to a quarter or less, and the short forms sort just as the keys
do. So an index can hold, compare and search them without unpacking them. A key can be any bytes. Keys
are compared byte by byte, unsigned, and a key comes before those that extend it.

## Training a table and using it in an index
You give the package a *sample* of your keys, and it trains a *table* on them. The table turns any key
into its short form, which is called its *encoding*, and back again. A table is made of *entries*. Each
gives a short code to some bytes that often come together, such as `customers/`. Every table has 256
entries for the single bytes, and your *budget* is the most that it may have in all.

To search the index, you ask the table for a *span*, which is the stretch of encodings whose keys you
want. Seek the span's `start`, and read on while it `has` the encodings that you come to.

Add this folder to your program with `stet add DIR keys/sortkeys`. Your program proves the package's
claims again, so its first `stet prove` or release takes a minute or two.

```stet
import keys/sortkeys { Table }

fn main() {
  keys = List.filled_by(1000, n => "customers/europe/{n}/orders")
  trained = sortkeys.train(keys.map(key => key.bytes), budget: 1024)

  // Save the table with the index, and load it whenever you open that.
  table = Table.from_bytes(trained.to_bytes())

  // Here the index is a sorted list of encodings.
  index = keys.map(key => table.encode(key)).sorted()
  Console.print("{keys.sum(key => key.size)} bytes are held in {index.sum(row => row.size)}")

  // To look a key up or insert it, encode it first.
  wanted = table.encode("customers/europe/17/orders")
  Console.print("found: {index.get(index.partition_point(row => row < wanted)) == wanted}")

  // To search, scan a span, and decode only the keys that you need.
  span = table.span_between(:including("customers/europe/997"), :unbounded)
  for row in index[index.partition_point(row => row < span.start)..] {
    if not span.has(row) { break }
    Console.print(table.decode(row).utf8_lossy())
  }
}
```
```text
26890 bytes are held in 2002
found: true
customers/europe/997/orders
customers/europe/998/orders
customers/europe/999/orders
```

| Call | What it does |
|-|-|
| `train(sample, budget = 4096)` | Returns a table. It fails if the budget is under 256. |
| `encode(key)` | Returns the key's encoding. `encode_into(key, edit out)` appends it to a buffer. |
| `decode(encoded)` | Returns the key. It fails if no key has that encoding. |
| `decode_trusted_into(encoded, edit out)` | Appends the key to a buffer, a little faster. It never fails, so bad bytes give a meaningless key. |
| `span_between(low, high)` | Returns the span between two bounds. Each is `:including(key)`, `:excluding(key)` or `:unbounded`. |
| `span_with_prefix(prefix)` | Returns the span of the keys that start with a prefix. |
| `to_bytes()`, `Table.from_bytes(saved)` | Save and load a table, with a checksum. |
| `entry_count()` | Says how many entries the table has. |
| `fingerprint()` | Returns eight bytes that identify the table. They're the start of the SHA-256 of its saved bytes. |

demo/main.stet is a small index to start from. Build it with `stet build demo/main.stet -o tmp/demo`.

### Keeping the index right
- **Save the table, and don't train it again.** Another order of the sample, or a later version, may
  give another table, and encodings from different tables can't be compared.
- **Encodings have no checksum.** One that's damaged, or is from another table, often decodes as some
  other key.
- **A prefix's encoding isn't a prefix of its keys' encodings,** so search with `span_with_prefix`.
- **Pad encodings to one width before you add bytes after them,** such as a row's id, or those can put
  them out of order. Pad with zeros, and they'll still sort, decode and fall in spans as they did.
- **Limit the size of untrusted bytes before you decode them,** since one byte can stand for 2,040.

### Getting short keys
Keys only shrink if they're like the sample, and others can grow to four times their size. Keys with few
letters and no pattern, such as DNA, shrink less than they could.

Leave repeats out of a small sample, unless later keys will be those very ones, because a repeated key
is learned whole at the cost of all others. A table that's trained on 1,000 row keys shrinks new ones to
17% of their size, but only to 96% if each was given ten times.

Try several budgets. A larger one usually gives shorter keys and slower encoding, but it can give longer
keys too. Long beginnings that many keys share, such as tenants' ids, are learned whole if the budget
has room for most of them, at two entries each. So keys with ids of 32 hex digits take 5 bytes if
there are 1,000 tenants. With 5,000 they take 23, or 5 at a budget of 65,536. A tenant that wasn't in
the sample gains nothing, and its keys of 53 bytes take about 63.

### Time and memory
These are means for a million made-up keys of each kind, on one 2.1 GHz core. Each table has 4,096
entries, was trained on 20,000 other keys in under 0.1 s, and loads in 1 to 5 ms. Training uses several
cores, and had four here. A lookup is a binary search, which for encodings includes encoding the key.

| Keys | Bytes | Encoded | Encode | Decode | Trusted | Lookup, plain | Lookup, encoded |
|-|-:|-:|-:|-:|-:|-:|-:|
| URLs | 55.4 | 12.4 | 150 ns | 90 ns | 80 ns | 840 ns | 1,000 ns |
| E-mail addresses | 30.3 | 6.9 | 60 ns | 55 ns | 45 ns | 740 ns | 690 ns |
| Row keys | 47.1 | 7.0 | 80 ns | 50 ns | 40 ns | 780 ns | 690 ns |
| Random UUIDs, as text | 36.0 | 20.0 | 90 ns | 110 ns | 105 ns | 680 ns | 830 ns |

To measure your own keys, put one on each line of a file, run `stet build bench/main.stet -o tmp/bench`,
and then `tmp/bench 4096 FILE`.

Keys can be of any size, and the time to encode one is in proportion to that. It can reach 700 ns a byte
for a key that keeps just missing a very long prefix.

Learning long beginnings gives shorter keys, but costs time in two ways. A sample with nothing else to
learn, such as the bare ids of 1,000 tenants, takes about 50 ms to train and not just a few. And a table
that has many of them can be two or three times as slow to encode other keys.

The smallest table takes 75 KB of memory, and those above take 0.3 to 1.5 MB. The budget limits entries
and not bytes, so 4,096 long and varied ones can take over 10 MB, or 25 MB in a handmade table. Whatever
the budget, a table has at most 2^20 entries, and each stands for at most 255 bytes.

## What's proved and what's only tested
The compiler proves these for every table, trained or loaded, and for the tuned code that really runs.
They also hold for encodings that are padded with zeros.
- Any two keys compare the same way before and after encoding, even if one is a prefix of the other.
  Equal keys only stay equal if they're padded alike.
- Every key comes back exactly, from either way of decoding, and `decode` refuses all other bytes.
- A span has the encodings of exactly the keys between its bounds, or with its prefix.
- Before padding, an encoding is at most four times its key's size, and never ends in a zero byte.
- The calls that append leave what's already in the buffer alone.
- Encoding, decoding and making spans always end, and never panic, though they can run out of memory.
- A trained table never has more entries than its budget.
- A table's *plan* is its entries and the lengths of their codes, and tables with the same plan encode
  alike. `to_bytes` saves the plan. `from_bytes` gives a table with the plan that it reads, and refuses
  that plan just if it isn't a valid one.

Unless this page says that a call never panics, its proofs only cover the times that it returns. Making
a table checks some facts as it runs, so a bug there would cause a panic and not a wrong table. Those
are that the chosen codes can be kept in order, that the encoder's states are built in the order they
were listed, and any index or sum that isn't proved safe.

These are only tested:
- Training, saving and loading end, and don't panic. They're tried on generated input, on a table of a
  million entries, and on a key of ten million bytes.
- A saved plan reads back as the same plan, and is refused if it's cut short or has a bit changed.
- A saved table keeps its encodings and its fingerprint in later versions, as compared with one in
  golden/. That other tables have other fingerprints rests on SHA-256.
- Training gives the same table on any number of cores, and the same as a plain trainer with no
  shortcuts.
- Keys like the sample get shorter, and long beginnings are learned. No proof is about size or speed,
  apart from the limits on an encoding's size.
- The codes are the shortest that can be in order, unless one would take more than 32 bits.
- A program that imports the package can be released, and can rely on its claims. test/project.sh lists
  the scripts that try that. One of them runs the examples on this page, and compares what they print.

The sections on named prefixes and moves say what's proved about those. The claims are in sortkeys.stet,
move.stet, sampler.stet and advice.stet. core/format.stet says what a key's encoding is, and has the
claim on the order of padded ones.

## Naming prefixes ahead of time
You may know what's coming before any sample shows it, such as next year's dates or a new tenant. Then
give `train` a list of those `prefixes`. Each is learned even if no key in the sample has it, and the
sample decides the rest of the budget. One prefix may start with another.

```stet
import keys/sortkeys

fn event(year: Int, n: Int) -> Text { "tenant/{n % 40}/events/{year}/{n.zero_pad(10)}" }

fn main() {
  this_year = List.filled_by(5000, n => event(2026, n))
  next_year = List.filled_by(40, tenant => "tenant/{tenant}/events/2027/")
  sample = this_year.map(key => key.bytes)
  unprepared = sortkeys.train(sample)
  prepared = sortkeys.train(sample, prefixes: next_year.map(prefix => prefix.bytes))

  key = event(2027, 5_000_017)
  Console.print("{unprepared.encode(key).size} bytes")
  Console.print("{prepared.encode(key).size} bytes")
}
```
```text
26 bytes
7 bytes
```

- **Name as much of a key as you know,** since what comes after is only short if it's like the sample.
- **Keep the list beside the table.** A table doesn't remember which prefixes were named, so you'll need
  the list whenever you train another.
- **A prefix can have at most 255 bytes.** `PrefixTooLong` has the `position` of the first that's
  longer.
- **Each prefix takes up to two entries,** so the usual budget has room for at least 1,920. Leave some
  for the sample. If they don't all fit, `TooManyPrefixes` has the entries that are `needed` and
  `allowed`.
- **Very many long prefixes are costly.** The most that a table can have, 524,160 random ones of 255
  bytes, took 7 GB and 50 s to train.

It's proved that a key that starts with a named prefix takes at most four bytes, plus four for each byte
after it. It's also proved that the list's order, its repeats and the empty prefix don't change how keys
are encoded, that training fails just if the budget is too small, or the prefixes are too long or too
many, and that `position` is right. Which failure it gives, and the numbers in `TooManyPrefixes`, are
only tested.

## Shipping a fixed table
A constant can hold a table, whether it's trained or loaded. A module under `must not panic` can then
make the calls that are proved never to panic. Training and loading aren't among those, so do them in a
constant or in another module.

```stet
must not panic

import keys/sortkeys { Table }

const saved: [u8] = embed "shop.table"  // This file has what `to_bytes` returned.
const table = Table.from_bytes(saved)

fn main() { Console.print(table.decode(table.encode("abab")).utf8_lossy()) }
```
```text
abab
```

**Keep your own code for such a constant plain,** by calling `train` or `from_bytes` directly. Stet
can't yet prove a constant that trains, loads or orders bytes inside a function with a `require` or in a
`List.filled_by`, or that uses `parallel`. It then says that a claim "leads to code that isn't covered".

## Moving to a better table
A table goes stale as keys change. Dated event keys of 40 bytes take 4 in the sample's year, and 35 in
the next. A *sampler* keeps a fair sample of your keys, and `advise` says whether a new table would pay.
A *move* then changes tables a batch at a time, while the index goes on serving searches.

During a move you keep two indexes, for its old and new *sides*. The last key moved is its *frontier*.
Keys up to and including that are on the new side, and all others are on the old.

Start from demo/moving.stet, which is a whole program that samples an index, takes advice and moves it.

### Sampling and advice
`Sampler(capacity, seed)` holds at most `capacity` keys, and fails if that's under 1. Give it keys with
`offer(key)`, and get those that it holds from `sample()`.

`advise(current, sample, budget = 4096, least_saving = 10, prefixes = [])` sets a fifth of the sample
aside, and trains a `candidate` table on the rest. It returns that, the `held_out` positions, and those
keys' total `plain_bytes`, `current_bytes` and `candidate_bytes`. Its `verdict` is `:switch` if the
candidate's total is smaller by at least `least_saving` percent, and otherwise `:keep`. It fails for
under 100 keys, a percentage outside 0 to 100, or a budget or prefixes that `train` refuses.

- **Sample all the keys that you'll keep,** since a move recodes the whole index. On the last 30 days of
  a year's events, advice measured 4 bytes a key, but the whole index took 27 under that candidate.
- **Give it your named prefixes each time,** or it can say to switch to a table that has forgotten them.
  What they'll save on keys outside the sample isn't counted, so it can say `:keep` though the candidate
  suits those far better.
- **Use a sample with few repeats.** A held-out key that's repeated in the rest of the sample flatters
  the candidate, and keys that the current table was trained on flatter that one.

It's proved that a sampler holds every offer until it's full, never more than its capacity, and only
keys that it was offered. That every offer is equally likely to be held, and that the same seed and
offers give the same sample, are only tested.

It's proved that advice fails just as above, that `held_out` is a fifth of the positions, rounded down,
and that the verdict follows from the totals. The candidate is proved to keep the budget and to learn
the named prefixes. That it's trained on just the rest, that the fifth is evenly spread, that the totals
are right and which failure is given are only tested.

### The move
Each *step* takes the next batch of rows from the old index, and returns them for the new one. Between
steps, an insert or a lookup goes to the side that `locate` gives, and a search reads the new side and
then the old. When the old side is empty, call `finish`, and drop the old index and its table.

| Call | What it does |
|-|-|
| `Move(old_table, new_table)` | Starts a move, with every key on the old side. You can read its `old_table`, `new_table` and `frontier`. |
| `step(batch, width = none)` | Takes old encodings in order, padded or not, and returns the new ones, padded with zeros to any width that you give. |
| `finish()` | Puts every key on the new side. |
| `locate(key)` | Returns the key's `side`, `:old` or `:new`, and its unpadded encoding there. |
| `spans_between(low, high)`, `spans_with_prefix(prefix)` | Return a `new` and an `old` span. Each has only its side's keys, so you can delete the moved ones whenever you like. |
| `to_bytes()`, `Move.resume(saved, old_table, new_table)` | Save a move without its tables, and resume it. That fails with `:damaged` or `:other_tables`. |

A step that's refused gives a `position` and a `reason`, which is `:not_a_key`, `:out_of_order`,
`:already_moved` or `:too_wide(n)`. That `n` is the width that this key needs, and a later one may need
more.

- **You mustn't skip keys.** A move can't see your index. A key that's left behind the frontier is
  looked for on the new side, so it's never found again, and a later step refuses it.
  - Give each step every old key up to its last one. Equal keys have to share a batch.
  - Let no write, lookup or search in between reading a batch and putting its results in the new index.
  - Only finish when the old side has no keys left.
- **Give a step only the old table's encodings,** since it often can't tell another table's from those.
- **Save the move in the same transaction as each step's results,** and save the new table before the
  first. If that transaction fails, resume from what was last saved. The saved move has the frontier's
  key in it, not encoded.
- **Before a move at a fixed width, measure every key under the new table.** A rare key can grow while
  the rest shrink, and a move can't go back. Every result takes up its whole width in memory, so for no
  limit, give no width.

These are proved:
- At every stage, a search's two spans have exactly its keys, each on its own side alone. That's the
  side that `locate` gives, with the key's encoding there.
- Every key on the new side is below every key on the old, and no step puts a key back on the old side.
- A step moves all of its keys exactly, or none. It's refused just if one of the four reasons applies,
  and then gives the first such position and changes nothing. Otherwise its last key becomes the
  frontier.
- `locate`, `step` and making spans always end, and never panic.
- A saved move resumes at the same frontier, given tables with the same fingerprints, and is refused if
  either fingerprint differs.

It's only tested that a refused step gives the right reason and width, that a damaged saved move is
refused, and that one from an earlier version still resumes. Whole moves, with inserts and restarts
between their steps, are tested against a plain list, and one test moves a million keys.
