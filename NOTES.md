# Notes

## Rules that must always hold
Of a machine's reports, the *later* has the higher generation, or the same generation and the higher
number. A report is a change, a stocktake or an emptying, and all kinds share the machine's numbering.
In every rule, an emptying is a stocktake of 0 for each of its machine's slots, whether the store
hears of the slot before or after it.

1. A slot's count is its latest stocktake, or 0 if it has none, plus its changes that are later than
   that. Each of those is in the count exactly once, and no other change is.
2. The same reports give the same counts, gaps and audit, in whatever order and however often they
   arrive. Rule 9 is the one exception.
3. A report is never mistaken for another. A number that's reused after a reset is new, and a
   straggler from before the reset or the latest stocktake is still applied, and fills its gap.
4. The watermark is the highest number seen, and the gaps are exactly the numbers below it that
   haven't arrived.
5. In the audit, `off` is the latest stocktake less the count that the reports earlier than it give,
   by rule 1. `missing` is exactly how many of the numbers in the machine's gaps are later than that
   stocktake, or all of them if the slot has none.
6. A report that was acknowledged is never lost, whenever the process is killed, even while it first
   opens an older version's store.
7. The counts, the gaps and the audit never disagree, whenever the process is killed.
8. A line that's rejected or lacks its newline changes nothing, so the real report still counts later.
9. A store from a version without stocktakes opens with the same counts and gaps. If that version
   saved a later report from the same machine, a stocktake that isn't a duplicate is rejected.
10. A compacted store, and its memory, may grow with slots, generations and gaps, but not with the
    length of an unbroken run of reports.
11. An emptying lists no slot of its own and changes no other machine. A repeat of it changes nothing.
12. Whenever the process is killed, an emptying has reached all of its machine's slots or none.
13. A feed never applies a report that wasn't a whole line of its input, whatever is written over that
    file once the feed has begun.
14. `duplicate`, like `applied`, means that the report is in the store on disk.
15. A feed that finishes normally never leaves a store that's treated as if it had crashed, whatever it
    was fed. The one exception is a disk that takes no write, which is among README.md's limits.

## Other rules
- Rule 9 holds for good, whichever slot the later report was for, and whether or not the older
  version had compacted it. A change is never rejected for that reason.
- A line of four fields that doesn't end with exactly `emptied` is rejected for its number of fields,
  whatever else is wrong with it.
- A year of 500 machines (8.5 million reports, 40 slots each, 0.2% lost) may take twice as long to
  feed as it did before there were stocktakes.
- A report's line has to end with a newline, even the last one, or it may have been cut short.
- A file is read as far as it went when the feed began, and lines that are added later are left for
  the next feed. If a part that's still to be fed is cut or written over, the feed stops before that
  part, says that the input changed, and exits with 2. That goes for a file on standard input too.
- Spaces or tabs separate the fields. Blank lines, CR LF and a byte-order mark are accepted. A line
  with a form feed or any other CR is rejected, even if it has nothing else.
- A name is any UTF-8 word with no control characters, spaces or invisible characters. Those are
  Unicode's default-ignorable ones, such as U+00AD and U+200B, with U+2800 and U+FFF9 to U+FFFB.
- Names are compared and sorted byte by byte, so `A3` and `a3` are different slots.
- A generation is from 0 to 2^63 - 1, and generations may arrive in any order. A change is any
  64-bit integer, and a change of 0 still uses up its number.
- A stocktake's N has the range and forms of a generation, so `=+7` and `=007` are both 7. Any other
  fifth field that begins with `=` is rejected.
- A slot starts at 0, and a reset doesn't clear it. A stocktake alone is enough to list a slot.
- Old generations and their gaps are never forgotten, since a straggler can be any age.
- Reports that are missing above the watermark, such as the last ones before a reset, can't be known
  of, and aren't listed as gaps or counted in `missing`. They still count when they arrive.
- `counts`, `gaps` and `audit` fail for a store that doesn't exist, or a machine that has never
  reported.
- They also fail for files that hold no report, and less than a new store's do. A feed starts a new
  store there and says so, even with no input, unless the log refuses them as damaged.
- They may show a report that was written but not yet acknowledged, which a power cut can undo.
- They start again if a feed compacts the log as they read, or the disk says that it's busy. After
  100 tries, with about 7 seconds of pauses, they exit with 2 and say that the log changed.
- After a crash, a feed needs room for a copy of the log. Without it, the feed exits with 2 in place
  of its first answer, even for a report that the store already has, and even with no input.
- If a running feed's store is removed, swapped even for a copy, or made to hold other records, the
  feed exits with 2 in place of its next answer. A change that leaves the records as they were, such
  as a `touch`, doesn't stop it. A duplicate needs no room on the disk.
- A damaged log is refused, and left as it is. That includes damage to its last record, since the
  log adds a mark after that record once it's synced. Damage to the mark alone loses no report.
- If the mark is gone too, as after a power cut or in a copy that stops partway through a record, a
  damaged last record looks like a write that never finished. `counts`, `gaps` and `audit` leave it
  out. The next feed drops it whole, says so, and keeps its bytes in `inbox.torn`. Its reports count
  when they're sent again.
- A log that was cut from outside inside its snapshots is refused.
- After a crash, the log's growth is counted from its recovered size, so it may reach twice the usual
  size before it's compacted.
- A line may be any length, and is held in memory until its newline comes.

The owner has settled these:
- Numbering starts at 1 in every generation, and a report numbered 0 is rejected.
- The first copy of a number counts, whatever slot, quantity or kind a later copy has. So a machine
  that restarts its numbering without raising its generation goes unnoticed.
- A count may be negative, since a sale can arrive before the refill that made it possible.
- A name with an invisible character is rejected, even a joiner in a Persian word or an emoji. A
  store that already has such a name still opens and shows it, but takes no more reports under it.
- Names aren't normalized, so two encodings of `café` are two machines.
- A line that's cut short, and still reads as a report, goes unnoticed.
- A log that's cut from outside between two records goes unnoticed, and opens without the later ones.
- An emptying reaches a slot that the store first hears of afterwards, or rule 2 would break. So even
  a slot that's first used after an emptying is audited as counted there, with `off 0`.
