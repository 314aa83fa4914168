# refill-inbox

A crash-safe file store that applies vending machines' refill and sale reports exactly once, even
if they arrive late, repeated or out of order, or after a machine has restarted its numbering.

## Running it
Build it with `stet build -o refill-inbox`. A report is a line of
`MACHINE GENERATION SEQUENCE SLOT CHANGE`, and sequence numbers start at 1 in each generation.

    $ printf 'lobby 1 1 A3 +10\nlobby 1 5 A3 -1\nlobby 1 1 A3 +10\n' | ./refill-inbox feed data
    journal: inbox wasn't in data, so a new empty one was created there
    lobby 1 1 applied
    lobby 1 5 applied
    lobby 1 1 duplicate
    $ printf 'lobby 2 1 A3 -2\nlobby 1 2 A3 -1\n' | ./refill-inbox feed data
    lobby 2 1 applied
    lobby 1 2 applied
    $ ./refill-inbox counts data
    lobby A3 6
    $ ./refill-inbox gaps data
    lobby 1 watermark 5 missing 3-4
    lobby 2 watermark 1 missing none

- `feed STORE [FILE]` reads the file or standard input, and answers each line as it arrives. Both
  `applied` and `duplicate` mean that the report is safe on disk. After a crash, send again whatever
  wasn't answered, or everything. A bad line gets `line N rejected: …`, and the rest go on.
- `counts STORE [MACHINE]` and `gaps STORE [MACHINE]` print the stock and the missing numbers. They
  work while a feed is running, but a second feed is refused.
- The exit code is 0 on success, 1 if some lines were rejected, and 2 if the command couldn't finish.

## The files
A store is a folder with a checksummed write-ahead log, kept by Stet's `server/wal` in `inbox.0` and
`inbox.1`. Each batch of new reports is one record and one sync. The log is compacted into a
snapshot of each machine once it has grown by 4 MiB (`feed --compact-after BYTES`), or by the size
of the snapshots if that's more. Each command loads the whole state into memory. Five million
shuffled reports from 50,000 machines took 7 seconds, 370 MB of memory and 26 MB of disk.

## What's proved
- In memory, a report is a duplicate exactly when its machine, generation and number have come
  before. A new one changes its own slot by its quantity, and a duplicate changes no count.
- The watermark is the highest number seen, and the gaps are exactly the numbers missing below it.
  Turning them into a snapshot's list of gaps and back loses nothing.
- The store only gives a verdict on a report that it already had, or that's in a record which the
  log has confirmed. If saving fails, the state in memory doesn't change. A feed prints a batch's
  answers only after the store has given its verdicts.
- A line without its newline is never read as a report.

## What's only tested
- Recovery and compaction: that an acknowledged report is kept, and the counts agree with the gaps.
  The tests simulate a kill, a power cut and a failing disk at each file operation, run commands at
  the same time, and kill the built program at random moments.
- Reading a line's fields, matching each answer to its line, and the text of `counts` and `gaps`.
  These are compared with a simple model.

That a count fits in 128 bits is checked at run time. It would take 2^64 reports to overflow one.
