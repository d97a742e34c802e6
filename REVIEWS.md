# Reviews

## 2027-01-07, at d1c4b64
**No bug found.**

### What I tried
- Over 47,000 generated cases, with bytes such as 0 and 0xff, nested and repeated names, and budgets at,
  just over and one under what the names need. Each trained, saved and loaded a table, loaded a handmade
  one with lopsided codes, loaded damaged ones with a right checksum, and moved keys with a restart
  after each step. Those with 100 keys also checked advice's candidate and totals. All answers were right.
- Large input: 2 million keys (5 s), a million neighboring names (5 s), 400,000 tenants' names (17 s),
  5 million names that repeat or are refused (under 5 s), 255 nested names, tied and ramped weights, and
  a move of 2 million keys, one at a time (4 s). 500,000 random names of 255 bytes with a sample took
  93 s and 10 GB to train, and 31 s to save and load.
- Samplers with the least and greatest seeds, negative widths and budgets, and advice on empty keys.
- Both scripts in slow/ pass. An importer can release demo/caller.stet, and run `stet prove deps`.

### For the owner to decide
None of these breaks a stated rule, but each could hurt a user. THIS, NEXT and NAMES are as in the
ticket on named prefixes, and sizes are means.
1. **Should training find long prefixes that would fit in the budget?** I trained on 40,000 keys of the
   form `tenant/ID/orders/NNNNNN`, where ID is one of 1,000 random ids of 32 hex digits. At the usual
   budget new keys take 17.3 bytes. With the 1,000 prefixes named, the same budget gives 4.9, and with
   nothing named a budget of 65,536 gives 5.2. With 64 digits it's 38.3 against 4.9, and with 300 ids of
   128 digits it's 62.3 against 4.5. Nothing tells the caller that a far better table would fit.
2. **Should advice warn when its candidate forgets named prefixes?** Train on THIS with NAMES, and take
   advice on events 5,000,000 to 5,019,999 of 2026 without passing NAMES again. The verdict is `:switch`,
   and NEXT then goes from 14.0 bytes to 30.5. A caller has to keep the list beside the table, and
   README.md doesn't say so.
3. **Is naming just a new tenant meant to be enough?** Trained on THIS with `tenant/0040/` named, that
   tenant's events of 2026 take 29.0 bytes, where the other tenants' take 4.4, though the rest of each
   key is just like the sample's. Unnamed they take 45.3, and with `tenant/0040/events/2026-` 9.6.
4. **Should a step be able to notice the wrong table's keys?** Encodings have no checksum, as README.md
   says, and `decode` seldom makes up for it. Of THIS's 20,000 keys, encoded by the table with NAMES,
   6,961 decode as other keys under the table without. A step decodes its batch in the same way.
5. **Should a step be able to notice a skipped key?** README.md warns of this, and it's silent. After a
   step with just `b`, the key `a` is looked for on the new side, and isn't in the old span. If two equal
   keys are put in separate batches, the second is refused and can't be moved by a step.
6. **Should a huge width be refused?** `step` with a width of `Int.max_value()`, which a caller might
   mean as no limit, ends the program for lack of memory. That value does mean no limit as a budget.
