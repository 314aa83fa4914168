# refill-inbox

A crash-safe file store that applies vending machines' refill and sale reports exactly once, even
if they arrive late, repeated or out of order, or after a machine has restarted its numbering. A
stocktake puts a slot right after reports were lost, and an audit shows which counts to trust.

## Running it
Build it with `stet build -o refill-inbox`. A report is a line of
`MACHINE GENERATION SEQUENCE SLOT CHANGE`, and sequence numbers start at 1 in each generation.

    $ printf 'lobby 1 1 A3 +10\nlobby 1 5 A3 -1\nlobby 1 1 A3 +10\n' | ./refill-inbox feed data
    journal: inbox wasn't in data, so a new empty one was created there
    lobby 1 1 applied
    lobby 1 5 applied
    lobby 1 1 duplicate
    $ printf 'lobby 2 1 A3 -2\nlobby 1 2 A3 -1\n' | ./refill-inbox feed data
    lobby 2 1 applied
    lobby 1 2 applied
    $ ./refill-inbox counts data
    lobby A3 6
    $ ./refill-inbox gaps data
    lobby 1 watermark 5 missing 3-4
    lobby 2 watermark 1 missing none

- `feed STORE [FILE]` reads the file or standard input, and answers each line as it arrives. Both
  `applied` and `duplicate` mean that the report is safe on disk. After a crash, send again whatever
  wasn't answered, or everything. A bad line gets `line N rejected: …`, and the rest go on.
- `counts STORE [MACHINE]`, `gaps STORE [MACHINE]` and `audit STORE [MACHINE]` print the stock, the
  missing numbers and the audit. They work while a feed is running, but a second feed is refused.
- The exit code is 0 on success, 1 if some lines were rejected, and 2 if the command couldn't finish.

## Stocktakes and the audit
A report whose last field is `=N` says that the slot held exactly N at that point. It's numbered and
answered like any other. A slot's count is its latest stocktake plus its changes that are later than
that, where the later report has the higher generation, or else the higher number.

    $ printf 'lobby 1 6 A3 =7\nlobby 2 3 B1 +4\n' | ./refill-inbox feed data
    lobby 1 6 applied
    lobby 2 3 applied
    $ ./refill-inbox audit data
    lobby A3 5 counted 1 6 off -1 missing 1
    lobby B1 4 uncounted missing 3

After the count come the generation and number of the latest stocktake. `off` is its N less the
count that the earlier reports give, so it shows theft, and a straggler can change it. `missing` is
how many numbers in the machine's gaps are later than the stocktake, or all of them if the slot is
uncounted. Any of those may be for this slot.

## Emptying a machine
`MACHINE GENERATION SEQUENCE emptied` says that everything was taken out. It's one report, with one
number and one answer, and acts as a stocktake of `=0` for each of the machine's slots. So `off`
shows what should have come back to the depot.

    $ printf 'lobby 2 4 emptied\nlobby 2 5 B1 +6\n' | ./refill-inbox feed data
    lobby 2 4 applied
    lobby 2 5 applied
    $ ./refill-inbox audit data
    lobby A3 0 counted 2 4 off -5 missing 0
    lobby B1 6 counted 2 4 off -4 missing 0

It lists no slot of its own. It does reach a slot whose first report arrives after it, so the order
of arrival makes no difference. In a line of five fields, `emptied` is an ordinary slot name.

## Limits
- **A store from a version without stocktakes** opens with the same counts and gaps, but its history
  may be gone. So if that version saved a later report from the same machine, a stocktake or an
  emptying that isn't a duplicate is rejected with "it's earlier than a report that an older version
  saved", and its number stays unused.
- **There's no going back.** Once this version has saved a report or compacted, any earlier one may
  refuse the store.
- **Names aren't normalized.** Two encodings of `café` are two machines, so a report that's sent
  again in the other encoding counts again.
- **A cut line that still reads as a report goes unnoticed.** If `-12` loses its `2` and a newline
  follows, -1 is applied, and the real report is then a duplicate. The same goes for `=12`.
- **An input file is checked against a first reading of it,** made before the store is opened. If it's
  then written over, the feed exits with 2 and says that the input changed, so send it again. Appending
  to it, or replacing it by `mv`, is safe. These overwrites go unnoticed:
  - One that changes only what the feed has already taken in, which does no harm.
  - One that's made before that first reading gets there. If its writer has stopped partway through a
    line, without cutting the file, the mixed line is taken for a real one.
  - One behind a pipe, as in `cat FILE | refill-inbox feed data`.
  - One on a standard input that's partly read or open for writing, if the feed can't open that file
    as /dev/stdin.
- **On a disk that takes no write at all, a feed of duplicates answers, warns and exits with 0.** An
  ordinary full disk still lets a feed rewrite the end of the log, but one that copies on write may
  not. The next feed then takes the store for a crashed one, and needs room to recover it.
- **Stop a feed before you restore a backup.** A feed looks at the store's files before it answers,
  and exits with 2 if they've lost a record. It can miss damage in the middle of the log that comes
  just as it saves a batch, or that leaves the file's size and time alone. The next command finds that.
- **A log that's cut from outside between two records goes unnoticed,** as after a bad copy. It opens
  without the later reports, though they were acknowledged.
- **The views don't notice a log whose end was cut or zeroed from outside,** even partway through a
  record. They show the reports before that point and exit with 0, so they can't vouch for a backup.
- **Only the latest dropped bytes are kept.** When a feed drops a log's torn end, that replaces
  whatever `inbox.torn` held.
- **A feed starts a new store where both files were cut to nothing,** or to one byte, and says so. A
  first feed that's killed early leaves the same files as such a ruined copy. The views exit with 2
  there, so run one on a copy before you feed it.
- **A report with a mistyped generation or number can't be taken back.** One that's too high leaves a
  false gap, or if it's a stocktake or an emptying, outranks the machine's reports until they pass it.
- **A report that's lost above a watermark,** such as the last one before a reset, leaves no gap, so
  `missing` can't count it.

## The files
A store is a folder with a checksummed write-ahead log, kept by Stet's `server/wal` in `inbox.0` and
`inbox.1`. Each batch of new reports is one record and one sync. A mark after the last record shows
that no crash came, and where the log leaves that out, an empty record is added to get one. To see
that, src/log_files.stet reads the files itself, and so depends on their layout.

The log is compacted into a snapshot of each machine once it has grown by 4 MiB (`feed
--compact-after BYTES`), or by the size of the snapshots if that's more. A snapshot has each slot's
last two stocktakes, and a subtotal of its changes for each unbroken run of numbers, split at those
two (src/slot.stet). It also has the machine's last two emptyings, for slots that are yet to be
heard of.

An emptying takes time for each of its machine's slots, both when it's fed and when it's replayed.
20,000 emptyings of a machine with 20,000 slots took 2 seconds.

Each command loads the whole state into memory. A year of 500 machines (8.5 million reports, 40
slots each, 0.2% lost) took 14 seconds, 55 MB of memory and 13 MB of disk. That's about 1.5 times as
long as before stocktakes, which slow/year.sh measures. Five million shuffled reports from 50,000
machines, with 40 slots each, took 20 seconds, 780 MB of memory and 100 MB of disk.

## What's proved
The proofs are about the store in memory, and steps that run to their end. They take the log's word
that a record which it has confirmed is on disk, and stays there. Getting the same store back after
a restart or a crash is only tested, and so is the text that's read and printed.

- **Exactly once.** The store calls a report a duplicate exactly when it has already applied one with
  that machine, generation and number. It applies every other, except a stocktake or an emptying
  that's too early for an older store (see Limits). A change or a stocktake changes no other slot,
  and a report that isn't applied changes no count or gap.
- **Counts.** A slot's count is its latest stocktake plus each applied change that's later than that,
  once. `off` is that stocktake less the count that the earlier reports give. Neither depends on the
  order in which the reports were applied, or on compaction. This is proved for a store that no
  version without stocktakes has fed (src/history.stet).
- **Emptyings.** Applying one is a stocktake of 0 for every slot of its machine, even a slot that's
  first heard of later. That step adds no slot, drops none and changes no other machine. A repeat
  changes no slot or gap.
- **Gaps.** The watermark is the highest number seen, and the gaps are exactly the numbers missing
  below it. Turning them into a snapshot's list of gaps and back loses nothing.
- **Saving.** The store only calls a report applied once the log has confirmed a record that holds
  it. It gives no answer while the log needs repair, or unless its check of the files has passed, or
  while a record that it has just written seems to lack its mark. A batch's reports go in one record,
  which leaves out those that the store already had or that are too early, and any record after that
  is empty. A batch fails only if the log or one of those checks does, and then no count or gap
  changes in memory. What the checks notice is only tested.
- **Replaying.** Once it's decoded, a record changes the counts and gaps just as its batch did. A
  snapshot puts back its own machine, and leaves the others alone. A record that can't be decoded,
  or a snapshot of a machine that's already there, is refused and changes nothing.
- **Compacting.** A feed asks the log to compact, if that's due, before it waits for input. That
  encodes one snapshot of each machine. It keeps every machine, slot, count and gap, and all that a
  late stocktake could need.
- **Older stores.** A snapshot from before stocktakes keeps its counts and gaps when it's upgraded.
  "Too early" means earlier than the latest report that such a version saved for the machine, and
  no new report or compaction moves that limit. Converting an older log's reports is only tested,
  and so are the count and `off` that a new stocktake or emptying gives in such a store.
- **Feeding.** The store gets every report that was parsed and no others, and answers are printed
  only after it has dealt with them. A feed fails if it can't print them, and one that finishes has
  read its input to the end. That the reports reach the store in the order of their lines, so that
  the first copy counts, is only tested.
- **Input files.** A piece of a file is only handed over if it has the size and checksum that were
  noted for it. Noting them is only tested.
- **Exit codes.** A feed that finishes works out 1 if a line was rejected, or else 0. That the
  program exits with that number is only tested. A command that fails with an error exits with 2.
- **Parsing.** A line without its newline is never read as a report. No report's name has a
  character that the parser's list calls invisible.
- **Files.** `counts`, `gaps` and `audit` never change a file. `feed` only does so to open the store,
  save a batch, compact or finish.

## What's only tested
- Recovery as a whole: that records decode to what was written, that opening replays each one once,
  that each snapshot reaches the log, and that compaction swaps the files safely. So it's tested,
  and not proved, that after a crash an acknowledged report is kept, an emptying has reached all of
  its slots or none, and the counts, gaps and audit agree. The tests simulate a kill, a power cut and
  a failing disk at each file operation, even in an older store's first feed. They recover on a full
  disk, run commands at the same time, and kill the built program at random moments.
- The audit's `missing`, and which slots are listed. Both are compared with a model.
- That real logs from before stocktakes and from before emptyings still open with the same views, and
  their `off` afterwards.
- That an unbroken run takes no more room as it grows, that the log stays small however feeds end,
  and that a view retries a busy store and then gives up.
- What happens to a damaged log, as NOTES.md describes it. The tests flip a bit in each byte of a
  small log, tear its last record, and damage a snapshot.
- That a feed applies only the lines that its file began with. The tests draw overwrites and their
  moments, and try the built program on a named file and on standard input.
- That a feed stops answering once its store is restored, removed, swapped, cut or garbled, whether it
  was opening, saving, compacting or waiting.
- That a feed which finishes leaves nothing to recover, wherever in a sector its log ends and
  whichever write fails. A disk that takes no write at all is the exception (see Limits).
- That files which were cut to less than a new store's aren't shown as an empty store.
- Cutting the input into lines, matching each answer and line number to its line, the total of
  rejected lines, and the text of `counts`, `gaps` and `audit`. Most of these are compared with a
  model.
- Reading a line's fields: that a valid line is accepted with the names and numbers that it gives,
  what separates the fields, what's a stocktake or an emptying, and which characters are on the list
  of invisible ones.

## What's checked at run time
That a count, `off` and `missing` fit in 128 bits, which would take some 2^64 reports to break. A
record's checksum, its numbers' ranges and the order of a snapshot's gaps are checked as it's read.
