# refill-inbox

Vending machines report their refills and sales over unreliable links, so the reports arrive late,
repeated and out of order, and a machine sometimes restarts its numbering. refill-inbox keeps each
slot's stock count in a folder of files, and applies every report exactly once, even if it's killed
partway. It also shows which reports are still missing, so you can tell which counts to trust.

## Feeding it reports
Build the program with `stet build -o refill-inbox`. A report is a line of the form
`MACHINE GENERATION SEQUENCE SLOT CHANGE`. A machine numbers its reports from 1, and raises its
generation whenever it starts that numbering again. The change is positive for a refill and negative
for a sale.

This example feeds five reports to a new store in the folder `data`. One is a repeat, one comes
after a restart, and the last is a straggler from before that restart.

    $ printf 'lobby 1 1 A3 +10\nlobby 1 5 A3 -1\nlobby 1 1 A3 +10\n' | ./refill-inbox feed data
    journal: inbox wasn't in data, so a new empty one was created there
    lobby 1 1 applied
    lobby 1 5 applied
    lobby 1 1 duplicate
    $ printf 'lobby 2 1 A3 -2\nlobby 1 2 A3 -1\n' | ./refill-inbox feed data
    lobby 2 1 applied
    lobby 1 2 applied
    $ ./refill-inbox counts data
    lobby A3 6
    $ ./refill-inbox gaps data
    lobby 1 watermark 5 missing 3-4
    lobby 2 watermark 1 missing none

`feed STORE [FILE]` reads the file, or else standard input, and answers each line as it arrives.
Both `applied` and `duplicate` mean that the report is safe on disk. After a crash, send again
whatever wasn't answered, or simply send everything. A bad line gets `line N rejected: …`, and the
feed goes on with the rest. Notices, such as the one about the new store, go to standard error.

Three more commands show what the store holds, and this page calls them the views. `counts` prints
each slot's stock. `gaps` prints each generation's watermark, which is the highest number seen, and
the numbers that are missing below it. `audit` is described next. Each takes `STORE [MACHINE]`. The
views work while a feed is running, but a second feed is refused.

The exit code is 0 on success, 1 if some lines were rejected, and 2 if the command couldn't finish.

### Stocktakes and the audit
A stocktake puts a slot right after reports were lost. It's a report whose last field is `=N`, which
says that the slot held exactly N at that point, and it's numbered and answered like any other. A
slot's count is its latest stocktake plus its changes that are later than that. Of two reports, the
later has the higher generation, or else the higher number.

    $ printf 'lobby 1 6 A3 =7\nlobby 2 3 B1 +4\n' | ./refill-inbox feed data
    lobby 1 6 applied
    lobby 2 3 applied
    $ ./refill-inbox audit data
    lobby A3 5 counted 1 6 off -1 missing 1
    lobby B1 4 uncounted missing 3

The audit gives each slot's count, and then the generation and number of its latest stocktake. `off`
is that stocktake's N less the count that the earlier reports give, so it shows theft, and a
straggler can change it. `missing` is how many numbers in the machine's gaps are later than the
stocktake, or all of them if the slot is uncounted. Any of those may be for this slot.

### Emptying a machine
`MACHINE GENERATION SEQUENCE emptied` says that everything was taken out. It's one report, with one
number and one answer, and acts as a stocktake of `=0` for each of the machine's slots. So `off`
shows what should have come back to the depot.

    $ printf 'lobby 2 4 emptied\nlobby 2 5 B1 +6\n' | ./refill-inbox feed data
    lobby 2 4 applied
    lobby 2 5 applied
    $ ./refill-inbox audit data
    lobby A3 0 counted 2 4 off -5 missing 0
    lobby B1 6 counted 2 4 off -4 missing 0

An emptying lists no slot of its own. It does reach a slot whose first report arrives after it, so
the order of arrival makes no difference. That's why even a slot that's first used after an emptying
is audited as counted there, with `off 0`. In a line of five fields, `emptied` is an ordinary slot
name.

## Limits

### In daily use
- **A report that's lost above a watermark leaves no gap,** so `missing` can't count it. That's what
  happens to the last reports before a restart. They still count when they arrive.
- **A report with a mistyped generation or number can't be taken back.** One that's too high leaves
  a false gap. If it's a stocktake or an emptying, it also outranks the machine's reports until they
  pass it.
- **A cut line that still reads as a report goes unnoticed.** If `-12` loses its `2` and a newline
  follows, -1 is applied, and the real report is then a duplicate. The same goes for `=12`.
- **Names aren't normalized.** Two encodings of `café` are two machines, so a report that's sent
  again in the other encoding counts again.
- **Don't write over a file while it's being fed.** Appending to it, or replacing it by `mv`, is
  safe. A feed reads the file through once before it opens the store, and checks each part against
  that first reading. If a part has changed, the feed exits with 2 and says that the input changed,
  so send it again. These overwrites go unnoticed:
  - One that changes only what the feed has already taken in, which does no harm.
  - One that's made before the first reading gets there. If its writer has stopped partway through a
    line, without cutting the file, the mixed line is taken for a real one.
  - One behind a pipe, as in `cat FILE | refill-inbox feed data`.
  - One on a standard input that's partly read or open for writing, if the feed can't open that file
    as /dev/stdin.
- **Each command loads the whole store into memory.** "Files, time and memory" below gives figures.

### With backups and failing disks
- **Stop a feed before you restore a backup.** A feed looks at the store's files before it answers,
  and exits with 2 if they've lost a record. It can miss damage in the middle of the log that comes
  just as it saves a batch, or that leaves the file's size and time alone. The next command finds
  that.
- **The views can't vouch for a backup.** They don't notice a log whose end was cut or zeroed from
  outside, even partway through a record. They show the reports before that point and exit with 0.
- **A log that's cut from outside between two records goes unnoticed,** even by a feed. After such a
  bad copy, the store opens without the later reports, though they were acknowledged.
- **A feed starts a new store where both files were cut to nothing,** or to one byte, and says so. A
  first feed that's killed early leaves the same files as such a ruined copy. The views exit with 2
  there, so run one on a copy before you feed it.
- **Only the latest dropped bytes are kept.** When a feed drops a log's torn end, that replaces
  whatever `inbox.torn` held.
- **On a disk that takes no write at all, a feed of duplicates answers, warns and exits with 0.** An
  ordinary full disk still lets a feed rewrite the end of the log, but one that copies on write may
  not. The next feed then takes the store for a crashed one, and needs room to recover it.

### When you upgrade
- **There's no going back.** Once this version has saved a report or compacted, any earlier one may
  refuse the store.
- **A store from a version without stocktakes takes no stocktake from its past.** It opens with the
  same counts and gaps, but its history may be gone. So the latest report that such a version saved
  for a machine is that machine's cutoff. A stocktake or an emptying before the cutoff, unless it's
  a duplicate, is rejected with "it's earlier than a report that an older version saved", and its
  number stays unused.

## What's proved, and what's only tested
In short, it's proved that the store in memory counts each report exactly once, and that it calls
none applied until the log has confirmed it. Getting the same store back after a restart or a crash
is only tested, and so is the text that's read and printed. The proofs are about steps that run to
their end, and they take the log's word that a record which it has confirmed is on disk, and stays
there. `stet prove` checks the proofs, and `stet test --scripts` runs the tests.

**Exactly once.** It's proved that the store calls a report a duplicate exactly when it has already
applied one with that machine, generation and number. It applies every other report, except a
stocktake or an emptying before an older store's cutoff. A report that isn't applied changes no
count or gap. The watermark is the highest number seen, and the gaps are exactly the numbers missing
below it.

**Counts and the audit.** It's proved that a slot's count is its latest stocktake plus each later
change, once, and that `off` is that stocktake less the count that the earlier reports give. Neither
depends on the order of arrival, or on compaction (src/history.stet). A change or a stocktake
changes no other slot. An emptying is a stocktake of 0 for every slot of its machine, even one
that's first heard of later, and it adds no slot, drops none and changes no other machine. The
audit's `missing`, and which slots the views list, are only tested, against a model. That a count,
`off` and `missing` fit in 128 bits is checked at run time, and would take some 2^64 reports to
break.

**Saving.** It's proved that the store only calls a report applied once the log has confirmed a
record that holds it. A batch's new reports go in one record, and a batch fails only if the log or a
check of its files does, in which case no count or gap changes in memory. The store gives no answer
while the log needs repair, or unless that check has passed, or while a record that it has just
written seems to lack its mark. The views never change a file, and a feed only does so to open the
store, save a batch, compact or finish. What the check notices is only tested, by restoring,
removing, swapping, cutting and garbling a store under a running feed. It's also only tested that a
feed which finishes leaves nothing to recover.

**Restarts and crashes.** It's proved that a record, once it's decoded, changes the counts and gaps
just as its batch did, and that one which can't be decoded is refused. A snapshot puts back its own
machine and no other, and is refused if that machine is already there. A feed asks the log to
compact, if that's due, before it waits for input. Compacting encodes one snapshot of each machine,
and drops no slot, count or gap, nor anything that a late stocktake could need. A record's checksum,
its numbers' ranges and the order of a snapshot's gaps are checked at run time, as it's read.

Recovery as a whole is only tested: that records decode to what was written, that opening replays
each one once, that each snapshot reaches the log, and that compaction swaps the files safely. So
it's tested, and not proved, that after a crash an acknowledged report is kept, an emptying has
reached all of its slots or none, and the views agree. The tests simulate a kill, a power cut and a
failing disk at each file operation, recover on a full disk, run commands at the same time, and kill
the built program at random moments. They also damage logs and cut them short, to see that those are
treated as NOTES.md says, and check that the log stays small however feeds end.

**Reading and answering.** It's proved that a feed which finishes has read its input to the end,
whether that's a file or a stream. A file's first reading goes to its end and notes the size and
checksum of each piece, and a piece is only handed over if it still has those. A line without its
newline is never read as a report, and no report's name has a character that the parser's list calls
invisible. The store gets every report that was parsed and no others, and answers are printed only
after it has dealt with them. A feed that can't print them fails, and a command that fails with an
error exits with 2. A feed that finishes works out 1 if a line was rejected, or else 0.

That the program exits with that last number is only tested. So is cutting the input into lines,
reading a line's fields, the list of invisible characters, and the text, line numbers and totals
that are printed. It's only tested that reports reach the store in the order of their lines, so that
the first copy counts, and that a feed applies only the lines that its file began with.

**Older stores.** It's proved that a snapshot from before stocktakes keeps its counts and gaps when
it's upgraded. A machine's cutoff is the latest report that such a version saved for it, and no new
report or compaction moves it. The proof of counts and `off` above leaves out a store that such a
version has fed, so there they're only tested. So is converting an older log's reports. The tests
open real logs from before stocktakes and from before emptyings, and crash their first feed.

## Files, time and memory
A store is a folder with a checksummed write-ahead log, kept by Stet's `server/wal` in `inbox.0` and
`inbox.1`. Each batch of new reports is one record and one sync. A mark after the last record shows
that no crash came, and where the log leaves that out, an empty record is added to get one. To see
that, src/log_files.stet reads the files itself, and so depends on their layout. What earlier
versions wrote is described in src/older_formats.stet.

The log is compacted into a snapshot of each machine once it has grown by 4 MiB (`feed
--compact-after BYTES`), or by the size of the snapshots if that's more. A snapshot has each slot's
last two stocktakes, and a subtotal of its changes for each unbroken run of numbers, split at those
two (src/slot.stet). It also has the machine's last two emptyings, for slots that are yet to be
heard of. So an unbroken run takes no more room as it grows, which is only tested.

Feeding a year of 500 machines (8.5 million reports, 40 slots each, 0.2% lost) took 10 to 12
seconds, 60 MB of memory and 13 MB of disk. That's 1.5 to 1.75 times as long as before stocktakes,
over eight runs of slow/year.sh. Five million shuffled reports from 50,000 machines, with 40 slots
each, took 14 seconds, 800 MB of memory and 115 MB of disk. An emptying takes time for each of its
machine's slots, so 20,000 emptyings of a machine with 20,000 slots took 2 seconds to feed, and as
long again to replay.
