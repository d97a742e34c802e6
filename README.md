# sortkeys
A trained key compressor whose output sorts in the same order as its input, so an ordered index can
hold and compare its keys without unpacking them. It works on any bytes. They're compared one by
one, unsigned, and a prefix comes before the keys that extend it.

From a sample, it divides all byte strings into ranges that share a prefix, and gives the ranges
alphabetic prefix codes, with shorter codes for busier ones. Encoding repeatedly finds the range of
what's left of a key, writes its code and consumes its prefix.

## Using it
Add this folder to your program with `stet add DIR keys/sortkeys`. Your program proves the claims
that it depends on again, so its first `stet prove` or release takes a minute or two.

```stet
import keys/sortkeys

fn main() {
  keys = List.filled_by(1000, n => "customers/europe/{n}/orders")
  table = sortkeys.train(keys.map(key => key.bytes), budget: 1024)

  a = table.encode("customers/europe/17/orders")
  b = table.encode("customers/europe/17/orders/2")
  Console.print("{a.size} bytes, in order: {a < b}")  // 2 bytes, in order: true
  Console.print(table.decode(b).utf8_lossy())  // customers/europe/17/orders/2

  // To scan an index, seek span.start, and go on while span.has(encoded_key).
  span = table.span_with_prefix("customers/europe/1")
  Console.print("{span.has(a)}")  // true
}
```

| Call | What it does |
|-|-|
| `train(sample, budget = 4096, prefixes = [])` | Returns a table of at most `budget` entries, which has learned each of the named `prefixes`. It fails if the budget is under 256, or a prefix is too long, or they don't all fit. |
| `encode(key)` | Returns the key's encoding. `encode_into(key, edit out)` appends it to a buffer. |
| `decode(encoded)` | Returns the key. It fails if no key has that encoding. |
| `decode_trusted_into(encoded, edit out)` | Appends the key to a buffer, and never fails. It's a little faster. |
| `span_between(low, high)` | Translates a range search. Each bound is `:including(key)`, `:excluding(key)` or `:unbounded`. |
| `span_with_prefix(prefix)` | Translates a prefix search. |
| `to_bytes()`, `Table.from_bytes(saved)` | Save and load a table, with a checksum. |
| `entry_count()` | Says how many ranges the table has. |
| `fingerprint()` | Returns eight bytes that identify the table: the start of the SHA-256 of its saved bytes. |

demo/main.stet is a small index to start from. Build it with `stet build demo/main.stet -o tmp/demo`.

- **Keep the table with the index.** Another order of the sample, or a later version, may train another
  table. Encodings from different tables can't be compared. They have no
  checksum either, so a damaged one may be the encoding of another key.
- **A prefix's encoding isn't a prefix of its keys' encodings.** Use `span_with_prefix`.
- **An encoding never ends in a zero byte,** so you can pad them all with zeros to one width. They
  still sort, decode and fall in spans as they did.
- **Bytes that you add after an encoding,** such as a row's id, can put it out of order, unless all
  encodings are first padded to one width.
- **Keys unlike the sample grow,** to at most four times their size.
- **Long beginnings that many keys share are learned whole,** if the budget has two entries for each of
  most of them. With 1,000 tenants whose ids have 32 or 64 hex digits, keys take 5 bytes. With 5,000 they
  take 23, or 5 at a budget of 65,536. A tenant that wasn't in the sample gains nothing, and with 32
  digits its keys take 64 bytes.
- **Learning long beginnings costs time.** A sample of bare ids from 1,000 tenants takes about 50 ms to
  train, where it would otherwise take a few. And a table with many long prefixes can be two or three
  times as slow to encode other keys.
- **Leave repeats out of a small sample, unless later keys will be those very ones.** Repeated keys
  are learned whole, at the cost of all others. Trained on 1,000 row keys, a table shrinks new ones to
  17% of their size. With each of the 1,000 given ten times, it's 96%, and some kinds of key grow.
- **Limit the size of untrusted bytes before you decode them.** One byte can stand for 2,040.
- **The smallest table takes 75 KB of memory.** Those measured below take 0.3 to 1.5 MB. The budget
  limits entries and not bytes, so with long and varied prefixes, a budget of 4,096 can take over
  10 MB, and a handmade table of that size 25 MB. A table has at most 2^20 entries, whatever the
  budget, and prefixes of at most 255 bytes. Keys can be of any size.
- **Training uses several cores,** and gives the same table on any number of them.

## Shipping a fixed table
A constant can hold a table, whether it's trained or loaded. And a module under `must not panic` can
encode, decode, make spans, locate a key and take a step. Training and loading aren't proved never to
panic, so do those in a constant or in another module.

```stet
must not panic

import keys/sortkeys { Table }

const saved: [u8] = embed "shop.table"  // This file has what `to_bytes` returned.
const table = Table.from_bytes(saved)

fn main() { Console.print(table.decode(table.encode("abab")).utf8_lossy()) }  // abab
```

**Keep your own code for such a constant plain.** Stet can't yet prove one that trains, loads or orders
bytes inside a function with a `require` or in a `List.filled_by`, or that uses `parallel`. It then says
that a claim "leads to code that isn't covered". Call `train` or `from_bytes` directly, as above.

## Naming prefixes ahead of time
If you know what's coming before any sample shows it, such as next year's dates or a new tenant, name
its prefixes. Each is learned even if no key in the sample has it, and the sample decides the rest.

```stet
import keys/sortkeys

fn event(year: Int, n: Int) -> Text { "tenant/{n % 40}/events/{year}/{n.zero_pad(10)}" }

fn main() {
  this_year = List.filled_by(5000, n => event(2026, n))
  next_year = List.filled_by(40, tenant => "tenant/{tenant}/events/2027/")
  sample = this_year.map(key => key.bytes)
  unprepared = sortkeys.train(sample)
  prepared = sortkeys.train(sample, prefixes: next_year.map(prefix => prefix.bytes))

  key = event(2027, 5_000_017)
  Console.print("{unprepared.encode(key).size} bytes")  // 26 bytes
  Console.print("{prepared.encode(key).size} bytes")  // 7 bytes
}
```

- **A key that starts with a named prefix takes at most four bytes, plus four for each byte after it.**
  What comes after is only short if it's like the sample, so name as much of a key as you know.
- **Keep the list beside the table, and give it to `advise` each time.** A table doesn't remember which
  prefixes were named, so otherwise advice can say to switch to one that has forgotten them.
- The list's order and repeats don't matter, and the empty prefix is ignored. One prefix may start with
  another.
- **A prefix can have at most 255 bytes.** `PrefixTooLong` has the `position` of the first that's longer.
- **Each prefix takes up to two of the budget's entries,** on top of the 256 that every table has, so the
  usual budget has room for at least 1,920. Leave some for the sample. If they don't all fit, training
  fails with `TooManyPrefixes`, which has the entries that are `needed` and `allowed`.
- Long and varied prefixes cost memory. The most that a table can have, 524,160 random ones of 255
  bytes, took 7 GB and 50 s to train.

## Moving to a better table
Tables go stale. Dated event keys of 40 bytes take 4 in the sample's year, and 35 in the next. A
sampler and `advise` notice that, and a move changes tables while the index serves searches.

During a move you keep an index for each side. The move's frontier is the last key moved. Keys up to
and including that are on the new side, and all others are on the old.

```stet
import keys/sortkeys { Move, Sampler, Span }

fn event(year: Int, n: Int) -> Text { "tenant/{n % 40}/events/{year}/{n.zero_pad(10)}" }

// Here an index is a sorted list of encodings.
fn scan(index: [List<u8>], span: Span) -> [List<u8>] {
  rest = index[index.partition_point(row => row < span.start)..]
  rest[..rest.partition_point(row => span.has(row))]
}

fn main() {
  last_year = List.filled_by(5000, n => event(2026, n))
  table = sortkeys.train(last_year.map(key => key.bytes))
  var old_index = List.filled_by(5000, n => table.encode(event(2027, 5_000_000 + n))).sorted()

  // Ask whether the table has gone stale.
  var sampler = Sampler(2000, seed: 1)
  for row in old_index { sampler.offer(table.decode(row)) }
  advice = sortkeys.advise(table, sampler.sample())
  Console.print("{advice.verdict}")  // switch
  if advice.verdict == :keep { return }

  var move = Move(table, advice.candidate), new_index = List<List<u8>>()
  loop {
    // Take the next keys on the old side, with all those that are equal to the last.
    left = scan(old_index, move.spans_between(:unbounded, :unbounded).old)
    last = left.first_items(1000).last() else break
    batch = left[..left.partition_point(row => row <= last)]
    new_index.append(move.step(batch.map(row => row[..])))

    // Save the new rows together with move.to_bytes(). After a restart, it goes on from there.
    move = Move.resume(move.to_bytes(), table, advice.candidate)

    // Between steps, an insert or a lookup goes to its key's side.
    location = move.locate("inbox/{new_index.size}")
    edit index = if location.side == :new { new_index } else { old_index }
    index.insert(index.partition_point(row => row < location.encoded), location.encoded)

    // A search reads the new side, and then the old.
    spans = move.spans_with_prefix("tenant/")
    (moved, unmoved) = (scan(new_index, spans.new), scan(old_index, spans.old))
    Console.print("{moved.size} + {unmoved.size}")  // 1000 + 4000, and so on to 5000 + 0
  }

  // Nothing is left on the old side, so the old index and its table can go.
  move.finish()
  Console.print("{new_index.size} keys")  // 5005 keys
}
```

| Call | What it does |
|-|-|
| `Sampler(capacity, seed)` | Holds at most `capacity` keys. It fails if that's under 1. |
| `offer(key)`, `sample()` | Offer a key, and return those that are held. Every offer is equally likely to be held, and the same seed and offers give the same sample. |
| `advise(current, sample, budget = 4096, least_saving = 10, prefixes = [])` | Holds out a fifth of the sample, and trains a `candidate` on the rest, with the named `prefixes`. Returns that, the `held_out` positions, their `plain_bytes`, `current_bytes` and `candidate_bytes`, and a `verdict`. That's `:switch` if the candidate's total is smaller by at least `least_saving` percent, and otherwise `:keep`. It fails for under 100 keys, a percentage outside 0 to 100, or a budget or prefixes that `train` refuses. |
| `Move(old_table, new_table)` | Starts a move, with every key on the old side. You can read its `old_table`, `new_table` and `frontier`. |
| `step(batch, width = none)` | Takes old encodings in order, padded or not, and returns the new ones, padded with zeros to any width. The last key becomes the frontier. |
| `finish()` | Puts every key on the new side. |
| `locate(key)` | Returns the key's `side`, `:old` or `:new`, and its unpadded encoding there. |
| `spans_between(low, high)`, `spans_with_prefix(prefix)` | Return a `new` and an `old` span. Each has only its side's keys, so you can delete the moved ones whenever you like. |
| `to_bytes()`, `Move.resume(saved, old_table, new_table)` | Save a move without its tables, and resume it. That fails with `:damaged` or `:other_tables`. |

A step that's refused changes nothing. Its failure has the first bad `position`, and a `reason`:
`:not_a_key`, `:out_of_order`, `:already_moved`, or `:too_wide(n)` with the width that this key needs.
A later key may need more.

- **You mustn't skip keys.** A move can't see your index. A key that's left behind the frontier is
  looked for on the new side, so it's never found again, and a later step refuses it.
  - Give each step every old key up to its last one. Equal keys have to share a batch.
  - Let no write, lookup or search in between reading a batch and putting its results in the new index.
  - Only finish when the old side has no keys left.
- **Before a move at a fixed width, measure every key under the new table.** A rare key can grow while the
  rest shrink, and a move can't go back.
- **Every result of a step takes up its whole width in memory.** For no limit, give no width.
- **Another table's encodings often decode as other keys,** and a step can't notice.
- **Save the move in the same transaction as each step's results,** and save the new table before the
  first. If that transaction fails, resume from what was last saved. The saved move has the frontier's
  key in it, not encoded.
- **Advice's totals only hold for keys like its sample, but a move recodes the whole index.** On the
  last 30 days of a year's dated events, advice measured 4 bytes a key, but the whole index took 27
  under that candidate. So sample all the keys that you'll keep, as the example does, and name the
  prefixes of those to come. What a named prefix will save on keys that aren't in the sample isn't
  counted, so the verdict can be `:keep` though the candidate suits them far better.
- **Take advice on a sample with few repeats.** A held-out key that's repeated in the rest of the sample
  flatters the candidate, and keys that the current table was trained on flatter that one.

## Size and speed
These are means for a million made-up keys of each kind, on one 2.1 GHz core. Each table has 4,096
entries, was trained in under 0.1 s (on four cores) on 20,000 keys that weren't measured, and loads
in 1 to 5 ms. A lookup is a binary search of all the keys, and its second time includes encoding the
key that it looks for.

| Keys | Bytes | Encoded | Encode | Decode | Trusted | Lookup, plain | Lookup, encoded |
|-|-:|-:|-:|-:|-:|-:|-:|
| URLs | 55.4 | 12.4 | 150 ns | 90 ns | 80 ns | 840 ns | 1,000 ns |
| E-mail addresses | 30.3 | 6.9 | 60 ns | 55 ns | 45 ns | 740 ns | 690 ns |
| Row keys | 47.1 | 7.0 | 80 ns | 50 ns | 40 ns | 780 ns | 690 ns |
| Random UUIDs, as text | 36.0 | 20.0 | 90 ns | 110 ns | 105 ns | 680 ns | 830 ns |

Time is always in proportion to a key's size, but a key that keeps just missing a very long prefix
can take 700 ns a byte. The real paths of a Linux system's files went from 63.4 bytes to 11.7. Keys
with few letters and no pattern, such as DNA, shrink less than they could.

A larger budget usually gives shorter keys and slower encoding, but **it can give longer keys, so try
several.** To try your own keys, put one on each line of a file, build with
`stet build bench/main.stet -o tmp/bench`, and run `tmp/bench 4096 FILE`. bench/load.stet times the
whole work of four indexes, from training to decoding, which takes about 2.9 s.

## What's proved
These hold for every table, trained or loaded, and for the tuned code that really runs. An encoding may
be padded with zeros wherever it's compared, decoded or moved.

**Keys and searches**
- **Any two keys compare the same way before and after encoding,** even if one is a prefix of the
  other. Equal keys only stay equal if they're padded alike.
- **Every key comes back exactly,** from `decode` or `decode_trusted_into`.
- **`decode` refuses all bytes that aren't a key's encoding.**
- **A span has the encodings of exactly the keys between its bounds, or with its prefix.**
- Before padding, an encoding is at most four times its key's size, and never ends in a zero byte.
- The calls that append leave what's already in the buffer alone.
- Encoding, decoding, making spans, `locate` and `step` always end, and never panic on any bytes, though
  they can run out of memory.

**Training**
- **A trained table never has more entries than its budget.**
- **A key that starts with a named prefix takes at most four bytes, plus four for each byte after it,**
  under any table that training returns, or that advice gives as its candidate.
- **The order of the named prefixes, their repeats and the empty one don't change how keys are encoded,**
  given the same sample and budget. That the number of cores doesn't either is only tested.
- Training only refuses a budget under 256, a named prefix of over 255 bytes, or prefixes that need more
  entries than the budget or 2^20, and it always refuses those. If it says that a prefix is too long,
  that's the first that is.

**Saving and loading**
- A table's *plan* is its ranges and the lengths of their codes. Tables with the same plan encode alike.
- `to_bytes` saves the table's plan. `from_bytes` gives a table with the plan that it reads, and refuses
  that plan just if it isn't a valid one. That it reads the same plan as was saved is only tested.

**Moves**
- **At every stage of a move, a search's two spans have exactly its keys, each on its own side alone.**
  That's the side that `locate` gives, with the key's encoding there. A move can't see your index, so
  it's up to you not to skip keys.
- Every key on the new side is below every key on the old, and no step puts a key back on the old side.
- **A step moves all of its keys exactly, or none.** It's refused just if some item isn't an old encoding,
  is out of order, is already moved or is too wide. It then gives the first such position, and changes
  nothing. Otherwise it returns the new table's encodings, at the width, and the last key is the frontier.
- **A saved move resumes at the same frontier,** given tables with the same fingerprints, and is refused
  if either fingerprint differs. That a fingerprint tells one table from another is only tested.

**Sampling and advice**
- A sampler holds every offer until it's full, never more than its capacity, and only keys that it was
  offered.
- Advice's `held_out` is a fifth of the sample's positions, rounded down, and its verdict follows from
  the totals that it returns. That the candidate isn't trained on those positions, and that the totals
  are right, are only tested.
- Advice only refuses a sample of under 100 keys, a percentage outside 0 to 100, or a budget or prefixes
  that training refuses.

The claims are in sortkeys.stet, move.stet, sampler.stet and advice.stet, apart from the one on the order
of padded keys. That's in core/format.stet, which says plainly what a key's encoding is. The encoders and
the decoder are proved to follow it, by the lemmas in core/proofs/.

## What's checked as it runs
The proofs about training, sampling, advice, saving and loading, and starting or resuming a move only
cover calls that return. Two facts that they rely on are checked each time that a table is made, and a
bug there would cause a panic, not a wrong table:
- The lengths that training chooses are those of an alphabetic prefix code.
- Building the automaton reaches its states in the order that they were listed.

So are the indexes and sums in those calls that aren't proved safe.

## What's only tested
- **Training, saving and loading end, and don't panic.** They're tried on generated samples, weights and
  plans, on a table of a million entries, on half a million named prefixes, and on a key of ten million
  bytes.
- **A plan's bytes read back as that plan,** which is the one unproved step in saving and loading a
  table. That's tried on generated plans, on one of a million entries, and on a file that the first
  version saved. A saved table that's cut short anywhere, or has a bit changed in any byte, is refused.
- **Training gives the same table on any number of cores.** test/cores.sh compares 17 tables on 1, 2, 3,
  4 and 7. It also gives the same tables as a plain trainer with no shortcuts, with or without named
  prefixes.
- With nothing named, a sample of dated events gives the table that it gave before prefixes could be
  named. Other samples may give other tables than they did.
- Which failure training or advice gives for what it refuses, and the numbers in `TooManyPrefixes`.
- **Keys like the sample get shorter,** given a large sample with few repeats. No claim is about how
  well they compress. test/large.stet has a limit for each kind of key.
- **Long beginnings are learned.** That's tried on 300 to 5,000 tenants, and on generated ones, whose keys
  have to get about as short as if they were named.
- **A program that imports the package can be released, and can rely on its claims,** within the limit on
  constants above. test/importer.sh releases one that relies on a round trip, has tables in constants, and
  searches under `must not panic`. The larger checks in slow/ are run by hand:
  - claims.sh proves demo/caller.stet, which relies on order, round trips, spans, the budget, named
    prefixes and moves.
  - constants.sh makes its constants in every way, and no_panics.sh makes every call that never panics.
  - readme.sh releases the examples above.
- **Samples are fair, and repeat with their seed.** That's counted over 10,000 seeds. The positions that
  advice holds out are spread evenly over a sorted sample, and over cycles of up to 47 kinds.
- **Advice's candidate is what training gives on the rest with the named prefixes, and its totals are the
  held-out keys' sizes.**
- **A table keeps its fingerprint** when it's saved and loaded, and in later versions, as compared with
  a fixed one. That other tables have others rests on SHA-256.
- **A saved move that's cut short anywhere, or has any bit changed, is refused,** and those that the
  first version saved still resume.
- **A refused step gives the right reason,** and the width that's needed.
- Whole moves, with inserts and restarts between their steps, find the same keys as a plain list.
  test/migration.stet moves a million keys, and uses a table of a million entries and keys of ten
  million bytes.
- The codes are the shortest that can be in order, as compared with a search of every tree. They're
  evened out if one would take more than 32 bits.
- Encodings stay as the first version made them, as compared with a plain encoder and some fixed ones.
- The shortcuts are taken: the encoder skips most common beginnings, and `decode` seldom has to
  encode a key again.
