# Reviews

## 2027-01-06, at 1102843
Two bugs. Both need the store's files to be changed from outside. I found none in the rules for
counts, gaps, stocktakes or emptyings, or in recovery after a kill.

### Bugs
**1. A feed says `duplicate` for a report that's no longer in the store.** Restore a backup while a
feed is waiting for input, and then send again what the backup lacks:

    echo 'm 1 1 A +5' | tmp/main feed data
    cp -a data backup
    { echo 'm 1 2 A -1'; sleep 1; cp backup/* data/; sleep 1; echo 'm 1 2 A -1'; } | tmp/main feed data
    tmp/main audit data

- *Right answer:* the second copy is saved again, or the feed exits with 2 and doesn't answer it.
  README.md says that `duplicate` means "the report is safe on disk". A new report at that point
  does exit with 2, and says that the log was overwritten.
- *What it did:* it printed `m 1 2 applied` and `m 1 2 duplicate`, gave no warning, and exited with
  0. The audit is `m A 5 uncounted missing 0`, so the sale is lost, with no gap to show it, and the
  sender has been told to stop. It also answers `duplicate` after the folder is removed or swapped
  for the backup, or the log is cut to nothing.

**2. A store whose two files are cut to nothing passes for an empty store.** A copy to a full disk
can leave them so.

    printf 'm 1 1 A +5\nm 1 2 A -1\n' | tmp/main feed cut --compact-after 0
    truncate -s 0 cut/inbox.0 cut/inbox.1
    tmp/main counts cut

- *Right answer:* exit with 2. NOTES.md says that a log which was cut inside its snapshots is
  refused, and that the views fail for a store that doesn't exist. It is refused if only `inbox.1`
  is cut to nothing, or if both files are cut to 10 bytes.
- *What it did:* `counts`, `gaps` and `audit` printed nothing, gave no warning, and exited with 0.
  So did `counts` with both files cut to 1 byte. A feed does say that it created a new store, but
  goes on: `m 1 2 A -1` was `applied` again, and the count was -1 in place of 4.

### For the owner to decide
These follow the notes, but could hurt. I saw each of them.
- **Should the views warn of a log that's cut inside a record?** With five feeds of `m 1 N A 1`, and
  `inbox.0` cut to 100 bytes, `audit` prints `m A 2 uncounted missing 0` and exits with 0. Only the
  next feed warns, and it exits with 0 too. So a bad backup passes a check by `audit`. The README's
  limits name only a cut *between* records.
- **Should there be a way to take back a mistyped emptying?** After `m 11 1 emptied`, meant as
  generation 1, every slot stays at 0 until the machine passes that point. `m 1 2 A +9` and
  `m 1 3 A =9` are `applied`, but the audit is `m A 0 counted 11 1 off -9 missing 0`. And one that's
  typed with a number already used is a `duplicate`, exits with 0, and empties nothing.
- **Should a slot that's first used after an emptying show as counted?** This is the open question
  in NOTES.md. `m 1 2 emptied` and `m 1 3 N +4` give `m N 4 counted 1 2 off 0 missing 0`. I'd keep
  it, since otherwise the order of arrival would change the audit.
- **Does the ruling on cut lines still stand?** It was made before emptyings. `m 1 2 emptied +3`, cut
  before its last field and followed by a newline, now empties the machine, and the whole line is
  then a `duplicate`. This needs a slot named `emptied`, so it's unlikely.

### What I tried
- 3,000 random histories against a separate model, comparing every answer and all three views. They
  mixed repeats, resets, stocktakes, emptyings, extreme numbers and compaction, and many began in
  builds from before stocktakes or emptyings. All agreed. Both old builds refuse a newer store.
- 450 kills of a feed as it compacted, with an audit alongside, 300 copies of a store in use, and a
  limit on file size. No kill lost an acknowledged report, and every copy opened.
- Each file of a store removed, cut, zeroed or with a bit flipped, before and after compaction. Files
  and folders moved or replaced under a feed, links, a store inside a store, and a second feed.
  Moving the spare 64-byte file away under a feed puts the next compaction in the moved file. The
  feed then stops and says so, and moving it back restores everything.
- Odd numbers and names, closed and full streams, a slow named pipe, each command's output fed back
  in, and a feed that appends to its own input.
- Five million gaps, 500,000 generations, a million machines, three million reports backwards and a
  300 MB name each took under 4 seconds. 50,000 emptyings of 50,000 slots took 13 seconds to feed,
  and as long again to audit, which is the cost that the README describes.
- Six slips at once in a scratch copy, which left all 101 claims proved: halving a change and a
  stocktake as older reports are converted, halving a parsed stocktake, putting an older snapshot's
  count in generation 99, handing a batch to the store backwards, and turning exit code 1 into 0.
  The copy had no saved/ folder, since that record notices a later edit to two of the conversions.
