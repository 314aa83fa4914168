# Notes

## Rules that must always hold
Of a machine's reports, the *later* has the higher generation, or the same generation and the higher
number. A report is a change, a stocktake or an emptying, and all kinds share the machine's
numbering. In every rule, an emptying is a stocktake of 0 for each of its machine's slots, whether
the store hears of the slot before or after it.

1. A slot's count is its latest stocktake, or 0 if it has none, plus its changes that are later than
   that. Each of those is in the count exactly once, and no other change is.
2. The same reports give the same counts, gaps and audit, in whatever order and however often they
   arrive. Rule 9 is the one exception.
3. A report is never mistaken for another. A number that's reused after a reset is new, and a
   straggler of any age, from before a reset or the latest stocktake, is applied and fills its gap.
4. The watermark is the highest number seen, and the gaps are exactly the numbers below it that
   haven't arrived.
5. In the audit, `off` is the latest stocktake less the count that the reports earlier than it give,
   by rule 1. `missing` is exactly how many of the numbers in the machine's gaps are later than that
   stocktake, or all of them if the slot has none.
6. A report that's answered `applied` or `duplicate` is in the store on disk. It's never lost,
   whenever the process is killed, even while it first opens an older version's store.
7. Whenever the process is killed, a report has had all of its effect or none. So the counts, the
   gaps and the audit never disagree, and an emptying never reaches just some of its slots.
8. Only a whole line of the input is applied, whatever is written over its file once the feed has
   begun. A line that's rejected changes nothing, so the real report still counts later.
9. A store from a version without stocktakes opens with the same counts and gaps. If that version
   saved a later report from the same machine, for any slot and compacted or not, a stocktake that
   isn't a duplicate is rejected. That holds for good, and never for a change.
10. A compacted store, and its memory, may grow with slots, generations and gaps, but not with the
    length of an unbroken run of reports.
11. An emptying lists no slot of its own, and changes no other machine.
12. A feed that finishes normally never leaves a store that's treated as if it had crashed, whatever
    it was fed. The one exception is a disk that takes no write, which is among README.md's limits.

## Other rules

### Lines
- A report's line has to end with a newline, even the last one, or it's rejected as cut short. It
  may be any length, and is held in memory until its newline comes.
- Spaces or tabs separate the fields. Blank lines, CR LF and a byte-order mark are accepted. A line
  with a form feed or any other CR is rejected, even if it has nothing else.
- A line of four fields that doesn't end with exactly `emptied` is rejected for its number of
  fields, whatever else is wrong with it.
- A name is any UTF-8 word with no control characters, spaces or invisible characters. Those are
  Unicode's default-ignorable ones, such as U+00AD and U+200B, with U+2800 and U+FFF9 to U+FFFB.
  Even a joiner in a Persian word or an emoji is rejected. A store that already has such a name
  still opens and shows it, but takes no more reports under it.
- Names are compared and sorted byte by byte, so `A3` and `a3` are different slots.
- A generation is from 0 to 2^63 - 1, and generations may arrive in any order. A report numbered 0
  is rejected. A change is any 64-bit integer, and a change of 0 still uses up its number.
- A stocktake's N has the range and forms of a generation, so `=+7` and `=007` are both 7. Any other
  fifth field that begins with `=` is rejected.
- A file, even on standard input, is read as far as it went when the feed began, and lines that are
  added later are left for the next feed. If a part that's still to be fed is cut or written over,
  the feed stops before that part.

### Counts and views
- The first copy of a number counts, whatever slot, quantity or kind a later copy has. So a machine
  that restarts its numbering without raising its generation goes unnoticed.
- A reset doesn't clear a slot, and a stocktake alone is enough to list one.
- A count may be negative, since a sale can arrive before the refill that made it possible.
- The views fail for a store that doesn't exist, or a machine that has never reported.
- They may show a report that was written but not yet acknowledged, which a power cut can undo.
- They start again if a feed compacts the log as they read, or the disk says that it's busy. After
  100 tries, with about 7 seconds of pauses, they exit with 2 and say that the log changed.

### The store
- A year of 500 machines (8.5 million reports, 40 slots each, 0.2% lost) may take twice as long to
  feed as it did before there were stocktakes.
- A duplicate needs no room on the disk. But after a crash, a feed needs room for a copy of the log.
  Without it, the feed exits with 2 in place of its first answer, even for a duplicate, and even
  with no input.
- After a crash, the log's growth is counted from its recovered size, so it may reach twice the
  usual size before it's compacted.
- If a running feed's store is removed, swapped even for a copy, or made to hold other records, the
  feed exits with 2 in place of its next answer. A change that leaves the records as they were, such
  as a `touch`, doesn't stop it.
- A damaged log is refused, and left as it is. That includes a log that was cut inside its
  snapshots, and damage to a last record that has its mark after it. Damage to the mark alone loses
  no report.
- If the mark is gone too, as after a power cut or in a copy that stops partway through a record, a
  damaged last record looks like a write that never finished. The views leave it out. The next feed
  drops it whole, says so, and keeps its bytes in `inbox.torn`. Its reports count when they're sent
  again.
- Any files that hold no report, and less than a new store's do, are treated like those that were
  cut to nothing in README.md's limits. A feed starts the new store even with no input, unless the
  log refuses the files as damaged.
