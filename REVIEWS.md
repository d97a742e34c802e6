# Reviews

## 2027-01-07, at 56fe435
**Two bugs found. Both stop an importer's release, and neither gives a wrong encoding.** To see them, run
`stet new user tool empty`, and in that folder `stet add DIR keys/sortkeys` (stet 20270105-b000e3838).

### Bugs
1. **A program that keeps its table in a constant can't be proved or released.** This is src/main.stet:
   ```stet
   import keys/sortkeys { Table }

   const table: Table = trained()

   fn trained() -> Table { sortkeys.train([]) catch _ { panic("the budget is large enough") } }

   fn main() { Console.print(table.decode(table.encode("abab")).utf8_lossy()) }
   ```
   - **The right answer** is a release that prints `abab`. Rule 8 in NOTES.md says that a program that
     imports the package can be proved and released, and so does README.md.
   - **What happened:** `stet run` prints `abab`, but `stet prove` and `stet release` fail with "2 claims
     aren't proved", at the package's core/automaton.stet:55 and core/coder.stet:19. Each says "the prover
     wasn't run on it, because it leads to code that isn't covered", and that it may be Stet's fault.
   - A constant that's loaded by `Table.from_bytes` from an embedded file fails in the same way, and that's
     a natural way to ship a fixed table. That program is released if `main` loads the table. So is one
     whose constant is of a small type of its own with a claim.
2. **A module under `must not panic` can't call what README.md says never panics.** This is
   src/lookup.stet, and `main`, which has no `must` line, calls it with `sortkeys.train([])` and `"abab"`:
   ```stet
   must not panic

   import keys/sortkeys { Table }

   pub fn encoded(table: Table, key: [u8]) -> List<u8> { table.encode(key) }
   ```
   - **The right answer** is a release. README.md says that encoding is proved never to panic, and that an
     importer can be released and can rely on the package's claims.
   - **What happened:** `stet prove` and `stet release` fail with "`encode` may panic", at
     core/encoder.stet:95 "and 11 other places". `stet prove` also refuses `decode`,
     `decode_trusted_into`, both kinds of span, `locate` and `step`. I saw no real panic.
   - With `claim never panics` in the function in place of the `must` line, it's released. With both, it isn't.

### What else I tried
The last review covered generated cases, names and sizes, so I looked at other callers and other keys.
- Libraries built for Python, JavaScript and Wasm agree on 60 tables' fingerprints and encodings, and on
  samples and advice. The package itself can be released. So can libraries for Python and JavaScript, a
  program under `must only panic explicitly`, and one whose tasks share a move and a sampler.
- 32 trainings at once, in threads and in tasks, give the same tables as they do alone. So does one after
  19 that were stopped by a limit on processor time.
- 30 shapes of key at six budgets kept their order and came back, with saved and loaded tables. They
  included keys padded with spaces, zeros or 0xff, UTF-16 and UTF-32, packed integers, and shared prefixes
  of up to 4,000 bytes. So did keys under tables of 65,533 to 65,537 entries.
- A sample of 255 MB trained in 5 s and 2 GB. 20,000 random keys of 255 bytes, each given twice with no
  limit on entries, took 31 s. A move with a frontier of 300 MB resumed.
- A saved move given as a table, a table given as a move, a table given twice, bytes added at the end and
  a file of zeros are all refused. The benchmark copes with empty, binary, missing and piped files.

### For the owner to decide
None of these breaks a stated rule. Sizes are means for new keys, after training on 20,000.
1. **Should training do better on keys with few letters and no pattern?** Random strings of 100 letters
   from `ACGT` take 41.0 bytes, where 25 would do. The table keeps just its 256 entries at any budget, and
   with 500,000 keys too. Naming all 256 strings of four letters gives 28.5 bytes, with 768 entries.
2. **Should a larger budget be able to give a worse table?** Keys of three big-endian 64-bit numbers, at
   random below 50, 10^5 and 10^9, take 8.1 bytes at a budget of 1,024, 9.2 at the usual one and 10.7 at
   65,536. The sample's own keys grow too, from 8.0 to 9.0. README.md says "usually shorter".
3. **What should an index of fixed width do about a key that no longer fits?** Advice gives totals, and
   not the widest key, and a move has no call to go back. I took 200,000 events of 2027 and the key
   `tenant/0020/events/2026-01-01/0000000020/attachments/1`, which all fit in 51 bytes under a table trained
   on 2026's. Advice said `:switch`. The events then need at most 9 bytes, but that key needs 65, which a
   move at a width of 16 only found after 100,000 keys. README.md doesn't say to measure every key first.

## 2027-01-07, at d1c4b64
**No bug found.**

### What I tried
- Over 47,000 generated cases, with bytes such as 0 and 0xff, nested and repeated names, and budgets at,
  just over and one under what the names need. Each trained, saved and loaded a table, loaded a handmade
  one with lopsided codes, loaded damaged ones with a right checksum, and moved keys with a restart
  after each step. Those with 100 keys also checked advice's candidate and totals. All answers were right.
- Large input: 2 million keys (5 s), a million neighboring names (5 s), 400,000 tenants' names (17 s),
  5 million names that repeat or are refused (under 5 s), 255 nested names, tied and ramped weights, and
  a move of 2 million keys, one at a time (4 s). 500,000 random names of 255 bytes with a sample took
  93 s and 10 GB to train, and 31 s to save and load.
- Samplers with the least and greatest seeds, negative widths and budgets, and advice on empty keys.
- Both scripts in slow/ pass. An importer can release demo/caller.stet, and run `stet prove deps`.

### For the owner to decide
None of these breaks a stated rule, but each could hurt a user. THIS, NEXT and NAMES are as in the
ticket on named prefixes, and sizes are means.
1. **Should training find long prefixes that would fit in the budget?** I trained on 40,000 keys of the
   form `tenant/ID/orders/NNNNNN`, where ID is one of 1,000 random ids of 32 hex digits. At the usual
   budget new keys take 17.3 bytes. With the 1,000 prefixes named, the same budget gives 4.9, and with
   nothing named a budget of 65,536 gives 5.2. With 64 digits it's 38.3 against 4.9, and with 300 ids of
   128 digits it's 62.3 against 4.5. Nothing tells the caller that a far better table would fit.
2. **Should advice warn when its candidate forgets named prefixes?** Train on THIS with NAMES, and take
   advice on events 5,000,000 to 5,019,999 of 2026 without passing NAMES again. The verdict is `:switch`,
   and NEXT then goes from 14.0 bytes to 30.5. A caller has to keep the list beside the table, and
   README.md doesn't say so.
3. **Is naming just a new tenant meant to be enough?** Trained on THIS with `tenant/0040/` named, that
   tenant's events of 2026 take 29.0 bytes, where the other tenants' take 4.4, though the rest of each
   key is just like the sample's. Unnamed they take 45.3, and with `tenant/0040/events/2026-` 9.6.
4. **Should a step be able to notice the wrong table's keys?** Encodings have no checksum, as README.md
   says, and `decode` seldom makes up for it. Of THIS's 20,000 keys, encoded by the table with NAMES,
   6,961 decode as other keys under the table without. A step decodes its batch in the same way.
5. **Should a step be able to notice a skipped key?** README.md warns of this, and it's silent. After a
   step with just `b`, the key `a` is looked for on the new side, and isn't in the old span. If two equal
   keys are put in separate batches, the second is refused and can't be moved by a step.
6. **Should a huge width be refused?** `step` with a width of `Int.max_value()`, which a caller might
   mean as no limit, ends the program for lack of memory. That value does mean no limit as a budget.
