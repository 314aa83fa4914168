# Reviews

## 2027-01-06, at 1102843
Two bugs. Both need the store's files to be changed from outside. I found none in the rules for
counts, gaps, stocktakes or emptyings, or in recovery after a kill.

### Bugs
**1. A feed says `duplicate` for a report that's no longer in the store.** Restore a backup while a
feed is waiting for input, and then send again what the backup lacks:

    echo 'm 1 1 A +5' | tmp/main feed data
    cp -a data backup
    { echo 'm 1 2 A -1'; sleep 1; cp backup/* data/; sleep 1; echo 'm 1 2 A -1'; } | tmp/main feed data
    tmp/main audit data

- *Right answer:* the second copy is saved again, or the feed exits with 2 and doesn't answer it.
  README.md says that `duplicate` means "the report is safe on disk". A new report at that point
  does exit with 2, and says that the log was overwritten.
- *What it did:* it printed `m 1 2 applied` and `m 1 2 duplicate`, gave no warning, and exited with
  0. The audit is `m A 5 uncounted missing 0`, so the sale is lost, with no gap to show it, and the
  sender has been told to stop. It also answers `duplicate` after the folder is removed or swapped
  for the backup, or the log is cut to nothing.

**2. A store whose two files are cut to nothing passes for an empty store.** A copy to a full disk
can leave them so.

    printf 'm 1 1 A +5\nm 1 2 A -1\n' | tmp/main feed cut --compact-after 0
    truncate -s 0 cut/inbox.0 cut/inbox.1
    tmp/main counts cut

- *Right answer:* exit with 2. NOTES.md says that a log which was cut inside its snapshots is
  refused, and that the views fail for a store that doesn't exist. It is refused if only `inbox.1`
  is cut to nothing, or if both files are cut to 10 bytes.
- *What it did:* `counts`, `gaps` and `audit` printed nothing, gave no warning, and exited with 0.
  So did `counts` with both files cut to 1 byte. A feed does say that it created a new store, but
  goes on: `m 1 2 A -1` was `applied` again, and the count was -1 in place of 4.

### For the owner to decide
These follow the notes, but could hurt. I saw each of them.
- **Should the views warn of a log that's cut inside a record?** With five feeds of `m 1 N A 1`, and
  `inbox.0` cut to 100 bytes, `audit` prints `m A 2 uncounted missing 0` and exits with 0. Only the
  next feed warns, and it exits with 0 too. So a bad backup passes a check by `audit`. The README's
  limits name only a cut *between* records.
- **Should there be a way to take back a mistyped emptying?** After `m 11 1 emptied`, meant as
  generation 1, every slot stays at 0 until the machine passes that point. `m 1 2 A +9` and
  `m 1 3 A =9` are `applied`, but the audit is `m A 0 counted 11 1 off -9 missing 0`. And one that's
  typed with a number already used is a `duplicate`, exits with 0, and empties nothing.
- **Should a slot that's first used after an emptying show as counted?** This is the open question
  in NOTES.md. `m 1 2 emptied` and `m 1 3 N +4` give `m N 4 counted 1 2 off 0 missing 0`. I'd keep
  it, since otherwise the order of arrival would change the audit.
- **Does the ruling on cut lines still stand?** It was made before emptyings. `m 1 2 emptied +3`, cut
  before its last field and followed by a newline, now empties the machine, and the whole line is
  then a `duplicate`. This needs a slot named `emptied`, so it's unlikely.

### What I tried
- 3,000 random histories against a separate model, comparing every answer and all three views. They
  mixed repeats, resets, stocktakes, emptyings, extreme numbers and compaction, and many began in
  builds from before stocktakes or emptyings. All agreed. Both old builds refuse a newer store.
- 450 kills of a feed as it compacted, with an audit alongside, 300 copies of a store in use, and a
  limit on file size. No kill lost an acknowledged report, and every copy opened.
- Each file of a store removed, cut, zeroed or with a bit flipped, before and after compaction. Files
  and folders moved or replaced under a feed, links, a store inside a store, and a second feed.
  Moving the spare 64-byte file away under a feed puts the next compaction in the moved file. The
  feed then stops and says so, and moving it back restores everything.
- Odd numbers and names, closed and full streams, a slow named pipe, each command's output fed back
  in, and a feed that appends to its own input.
- Five million gaps, 500,000 generations, a million machines, three million reports backwards and a
  300 MB name each took under 4 seconds. 50,000 emptyings of 50,000 slots took 13 seconds to feed,
  and as long again to audit, which is the cost that the README describes.
- Six slips at once in a scratch copy, which left all 101 claims proved: halving a change and a
  stocktake as older reports are converted, halving a parsed stocktake, putting an older snapshot's
  count in generation 99, handing a batch to the store backwards, and turning exit code 1 into 0.
  The copy had no saved/ folder, since that record notices a later edit to two of the conversions.

## 2027-01-06, a second review, at 94ee997
Three more bugs, numbered on from those above, which are still open since no code has changed. I
found none under power cuts, a failing disk or two commands at once.

### Bugs
**3. If its input file is written over, a feed can apply a report that nobody sent.** Copy the next
batch over the file while a feed is still working through it. The `sleep` is a slow reader of answers.

    seq 50000 | sed 's/.*/lobby 1 & A3 -1/' > first
    seq 60000 | sed 's/.*/dock 7 & B1 +20/' > next
    cp first in
    tmp/main feed mixed in | { sleep 1; cp next in; cat > answers; }
    cat first next | tmp/main feed mixed > answers
    tmp/main audit mixed lobby

- *Right answer:* the first feed exits with 2, as it does when the file shrinks, or at least applies
  only lines that were in one of the files. Once both are sent again, the audit is just
  `lobby A3 -50000 uncounted missing 0`, by rule 1. The ruling on cut lines doesn't cover this, since
  every line of both files is whole.
- *What it did:* the first feed rejected nothing, gave no warning and exited with 0. It applied
  `lobby 1 8035 1 +20`, which is in neither file, and the real report 8035 was then a `duplicate`. The
  audit is `lobby 1 20 uncounted missing 0` and `lobby A3 -49999 uncounted missing 0`. So a sale is
  lost for good, with no gap to show it, and there's a slot named `1` that never existed.
- Replacing the file by `mv` is safe. With no slow reader, ten tries made up no report.

**4. After about one clean feed in 30, a damaged last record is dropped, and not refused.** This
flips one bit in a store of 40 acknowledged reports:

    seq 40 | sed 's/.*/m 1 & A 1/' > forty
    tmp/main feed flip forty > answers
    printf l | dd of=flip/inbox.0 bs=1 seek=48 conv=notrunc status=none
    tmp/main counts flip

- *Right answer:* exit with 2, and leave the log alone, as it does with 39 reports in place of 40.
  NOTES.md says that a damaged log is refused, and "that includes damage to its last record". Its
  exception is a mark that's gone, as after a power cut or a partial copy, and there was neither.
- *What it did:* `counts`, `gaps` and `audit` printed nothing, gave no warning, and exited with 0. The
  next feed moved all 40 reports to `inbox.torn`, said so, and exited with 0. Of the feeds of 1 to
  1,000 such reports, 35 leave a store like this: 40, 82, 83, 125, 168 and so on. So do 35 feeds of
  one report each, where the audit then gave a count of 34, with `missing 0`.

**5. The same stores need room to "recover", though nothing crashed.** Here `strace` stands in for a
disk that has no room for a second copy of the log:

    tmp/main feed full forty > answers
    echo 'm 1 1 A 1' | strace -o /dev/null -P "$PWD/full/inbox.1" \
      -e inject=pwrite64:error=ENOSPC:when=2+ tmp/main feed full

- *Right answer:* `m 1 1 duplicate`, as with 39 reports. NOTES.md asks for that room only after a
  crash.
- *What it did:* it answered nothing, said "the disk has no room to recover the store", and exited
  with 2.

### For the owner to decide
I saw each of these.
- **Should a log with a zeroed last sector be refused?** After 30 feeds of `m 1 N A 1`, zeroing bytes
  1024 to 1535 of `inbox.0` loses seven acknowledged records, where NOTES.md speaks only of the last
  one. `audit` prints `m A 23 uncounted missing 0`, and the next feed warns of just 27 bytes. Both
  exit with 0.
- **Should `inbox.torn` keep every dropped record?** A second one replaces the first, and the warning
  doesn't say so. After bug 4, that file may hold the only copy of acknowledged reports.
- **Should there be a way to take back a change with a mistyped number?** After `m 1 2000002 A -1`,
  meant as 2, even a fresh `m 1 3 A =4` is audited with `missing 1999998`. And if a version without
  stocktakes saved `m 11 2 A -1`, meant as generation 1, then `m 1 3 A =4` and `m 2 1 emptied` are
  rejected by rule 9. So that machine can't be counted until it reaches generation 11.

### What I tried
All of this was on the built program. The first three began from a new store, a compacted one, one
from each older build, one with a torn record and one with no mark. Each run checked the acknowledged
reports, the audit against a separate model, and the answers when everything was sent again.
- 2,381 disks as a power cut could leave them, made from a trace of the feed's writes by keeping or
  losing each unsynced sector and change of size. Some had a second cut during recovery. All were
  right. I didn't try losing a folder's entries.
- 5,320 feeds with an I/O error, a full disk or an interruption at each read, write, sync or open of
  the store, input and output. The errors came once, twice or from then on. All were right.
- 2,030 runs that stopped a view or a feed at one of its system calls, while other feeds created the
  store, appended, compacted up to three times or were killed. All were right.
- Every Unicode character in a machine's and a slot's name, UTF-16, odd arguments, and machines named
  like options. `-h` and `--` need a `--` before them.
- Standard input as a file that grows, shrinks or was partly read. A backup taken across a compaction,
  and other people's files named `inbox.0` or `inbox.1`, are refused.
- 40 kills in a row kept the log under 7 MiB. 20 million reports, shuffled a slot at a time, took 40
  seconds and 27 MB of memory. Two million slots in one machine took 9 seconds.
