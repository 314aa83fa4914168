# Notes

## Open questions
- **Does numbering start at 0 or at 1?** The spec doesn't say. Here it starts at 1 in every
  generation, and a report numbered 0 is rejected with a message. Otherwise a machine that starts
  at 1 would show a gap at 0 for ever.
- **What if a number comes twice in one generation, with a different slot or quantity?** The spec
  decides by the watermark and the gaps alone, so the first to arrive counts and the other is a
  duplicate. A machine that restarts its numbering without raising its generation goes unnoticed.
- **May a count be negative?** Here it may, since a sale can arrive before the refill that made it
  possible. Refusing or clamping that sale would make the count depend on the order of arrival.
- **Does any real name need an invisible character?** Here it's rejected, since it would make one
  machine look like two. That includes the joiners and variation selectors in some Persian words and
  emoji. A store that already has such a name still opens and shows it, but takes no more reports
  under it, so its gaps can't be filled.
- **Are two encodings of one name the same machine?** Here they aren't. A report from `café` that's
  sent again with a combining accent is applied again, to a second machine that looks the same.
  Normalizing names would stop that, but would have to merge any such machines in existing stores.
- **Can a link cut a line short and then carry on?** Here it's assumed that it can't. If `m 1 1 A -12`
  loses its `2` and a newline follows, -1 is applied, and the real report is then a duplicate. A
  fragment such as `1` turns the next line's machine `2` into `12`. Catching these would take a
  checksum on each line.
- **Does a log that's cut from outside have to be noticed?** The spec only speaks of kills. Here one
  that's cut between two records, as by a bad copy, opens without the later ones and with no warning,
  though they were acknowledged. Noticing it would take a second file, and a second sync for each
  batch.

## Rules that must always hold
1. Each report changes stock exactly once, however late, often or out of order it arrives.
2. A report is never mistaken for another. A number that's reused after a reset is new, and a
   straggler from before the reset still fills its gap.
3. The watermark is the highest number seen, and the gaps are exactly the numbers below it that
   haven't arrived.
4. A report that was acknowledged is never lost, whenever the process is killed.
5. The counts and the duplicate tracking never disagree, whenever the process is killed.
6. A line that's malformed or lacks its newline changes nothing, so the real report still counts later.

## Other rules
- A report's line has to end with a newline, even the last one, or it may have been cut short.
- A file is read as far as it went when the feed began, and lines that are added later are left for
  the next feed. If a read finds that it has shrunk, the feed exits with 2.
- Spaces or tabs separate the fields. Blank lines, CR LF and a byte-order mark are accepted. A line
  with a form feed or any other CR is rejected, even if it has nothing else.
- A name is any UTF-8 word with no control characters, spaces or invisible characters. Those are
  Unicode's default-ignorable ones, such as U+00AD and U+200B, with U+2800 and U+FFF9 to U+FFFB.
- Names are compared and sorted byte by byte, so `A3` and `a3` are different slots.
- A generation is from 0 to 2^63 - 1, and generations may arrive in any order. A change is any
  64-bit integer, and a change of 0 still uses up its number.
- A slot starts at 0, and a reset doesn't clear it.
- Old generations and their gaps are never forgotten, since a straggler can be any age.
- Reports that are missing above the watermark, such as the last ones before a reset, can't be known
  of, and aren't listed as gaps. They still count when they arrive.
- `counts` and `gaps` fail for a store that doesn't exist, or a machine that has never reported.
- They may show a report that was written but not yet acknowledged, which a power cut can undo.
- They start again if a feed compacts the log as they read, or the disk says that it's busy. After
  100 tries, with about 7 seconds of pauses, they exit with 2 and say that the log changed.
- After a crash, a feed needs room for a copy of the log. Without it, the feed exits with 2 in place
  of its first answer, even for a report that the store already has.
- A damaged log is refused, and left as it is. That includes damage to its last record, since the
  log adds a mark after that record once it's synced. Damage to the mark alone loses no report.
- If the mark is gone too, as after a power cut or in a copy that stops partway through a record, a
  damaged last record looks like a write that never finished. `counts` and `gaps` leave it out. The
  next feed drops it whole, says so, and keeps its bytes in `inbox.torn`. Its reports count when
  they're sent again.
- A log that was cut from outside inside its snapshots is refused.
- After a crash, the log's growth is counted from its recovered size, so it may reach twice the usual
  size before it's compacted.
- A line may be any length, and is held in memory until its newline comes.
