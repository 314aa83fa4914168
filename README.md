# refill-inbox

A crash-safe file store that applies vending machines' refill and sale reports exactly once, even
if they arrive late, repeated or out of order, or after a machine has restarted its numbering.

## Running it
Build it with `stet build -o refill-inbox`. A report is a line of
`MACHINE GENERATION SEQUENCE SLOT CHANGE`, and sequence numbers start at 1 in each generation.

    $ printf 'lobby 1 1 A3 +10\nlobby 1 5 A3 -1\nlobby 1 1 A3 +10\n' | ./refill-inbox feed data
    journal: inbox wasn't in data, so a new empty one was created there
    lobby 1 1 applied
    lobby 1 5 applied
    lobby 1 1 duplicate
    $ printf 'lobby 2 1 A3 -2\nlobby 1 2 A3 -1\n' | ./refill-inbox feed data
    lobby 2 1 applied
    lobby 1 2 applied
    $ ./refill-inbox counts data
    lobby A3 6
    $ ./refill-inbox gaps data
    lobby 1 watermark 5 missing 3-4
    lobby 2 watermark 1 missing none

- `feed STORE [FILE]` reads the file or standard input, and answers each line as it arrives. Both
  `applied` and `duplicate` mean that the report is safe on disk. After a crash, send again whatever
  wasn't answered, or everything. A bad line gets `line N rejected: …`, and the rest go on.
- `counts STORE [MACHINE]` and `gaps STORE [MACHINE]` print the stock and the missing numbers. They
  work while a feed is running, but a second feed is refused.
- The exit code is 0 on success, 1 if some lines were rejected, and 2 if the command couldn't finish.

## The files
A store is a folder with a checksummed write-ahead log, kept by Stet's `server/wal` in `inbox.0` and
`inbox.1`. Each batch of new reports is one record and one sync. The log is compacted into a
snapshot of each machine once it has grown by 4 MiB (`feed --compact-after BYTES`), or by the size
of the snapshots if that's more. Each command loads the whole state into memory. Five million
shuffled reports from 50,000 machines took 7 seconds, 370 MB of memory and 26 MB of disk.

## What's proved
Each proof is about one step that runs to its end. They take the log's word that a record which it
confirms is on disk.

- **Exactly once.** The store calls a report a duplicate exactly when its machine, generation and
  number have come before. A new one changes its own slot by its quantity, and a duplicate changes
  no count.
- **Gaps.** The watermark is the highest number seen, and the gaps are exactly the numbers missing
  below it. Turning them into a snapshot's list of gaps and back loses nothing.
- **Saving.** The store only gives a verdict on a report that it already had, or that's in a record
  which the log has confirmed, and only once the log has said that it needs no repair. A batch makes
  one record at most, which holds just the reports that the store didn't have. A batch fails only if
  the log does, and then the state in memory doesn't change.
- **Replaying.** Once it's decoded, a record of reports adds the same counts and tracking as its
  batch did. A snapshot puts back its own machine, and leaves the others alone. A record that can't
  be decoded, or a snapshot of a machine that's already there, is refused and changes nothing.
- **Compacting.** A feed asks the log to compact, if that's due, before it first reads, and
  between each batch and the next read. Each compaction encodes one snapshot of each machine, and
  doesn't change the state in memory.
- **Feeding.** The store gets every report that was parsed and no others. A batch's answers are
  printed only after its verdicts, and it fails if they can't be. The count of lines carries on from
  batch to batch. A feed that finishes has read its input to the end, which for a file is where it
  ended when the feed began. Its result is 1 if a line was rejected, or else 0. A failure that
  reaches `main` exits with 2.
- **Parsing.** A line without its newline is never read as a report. No report's name has a
  character that the parser's list calls invisible.
- **Files.** Only opening the store, receiving a batch and compacting can change a file. Only `feed`
  opens it, so `counts` and `gaps` never change one.

## What's only tested
- Recovery as a whole: that records decode to what was written, that opening replays each one once,
  that each snapshot reaches the log, and that compaction swaps the files safely. So it's tested,
  and not proved, that after a crash an acknowledged report is kept and the counts agree with the
  gaps. The tests simulate a kill, a power cut and a failing disk at each file operation, recover on
  a full disk, run commands at the same time, and kill the built program at random moments.
- That the log stays small however feeds end, that an earlier build's store still opens, and that
  `counts` and `gaps` retry a busy store and then give up.
- What happens to a damaged log, as NOTES.md describes it. The tests flip a bit in each byte of a
  small log, tear its last record, and damage a snapshot.
- Cutting the input into lines, matching each answer and line number to its line, the total of
  rejected lines, and the text of `counts` and `gaps`. Most of these are compared with a model.
- Reading a line's fields: that a valid line is accepted, what separates the fields, and which
  characters are on the list of invisible ones.

## What's checked at run time
That a count fits in 128 bits, which would take 2^64 reports to break. A record's checksum, its
numbers' ranges and the order of a snapshot's gaps are checked as it's read.
