// Feeds lines of reports to a store, and answers each one on standard output.
import io
import ./input { Input }
import ./reports { Problem, Report }
import ./store { Store }

// A line that isn't blank. A report is named by its position in the batch.
type Line = report(number: Size, at: Size) | rejected(number: Size, Problem)

const before_cutoff = "it's earlier than a report that an older version saved"

type Feed { lines_read: Size = 0, rejected: Size = 0 }

spec fn line_count(text: [u8]) -> Int {
  text.count(byte => byte == '\n') + (if text.is_empty() or text.last() == '\n' { 0 } else { 1 })
}

// Saves the reports in these lines with one sync, and then answers them in order.
fn Feed.handle(edit self, edit target: Store, text: [u8]) {
  claim before io.write_stdout(_) { Store.receive returned _ }
  claim Store.receive.calls.size == 1
  claim if succeeds { io.write_stdout returned _ }

  // Both counts carry on from the batch before.
  claim @lines_read == old @lines_read + line_count(text)
  claim @rejected >= old @rejected
  claim (@rejected > old @rejected)
    == (reports.parse failed _
      or any Store.receive(_, _) returned verdicts { verdicts.has(:before_cutoff) })

  // The store gets every report that was read, and nothing from a line that was rejected.
  claim before Store.receive(_, batch) {
    every report in batch {
      any reports.parse(_) returned parsed { parsed == report }
    }
  }

  claim before Store.receive(_, batch) {
    every reports.parse(_) returned parsed {
      if parsed is some(report) { batch.has(report) }
    }
  }

  var batch = List<Report>(), lines = List<Line>(), rest = text
  while not rest.is_empty() {
    invariant @lines_read + line_count(rest) == old @lines_read + line_count(text)

    size = if rest.find('\n') is some(newline) { newline + 1 } else { rest.size }
    @lines_read += 1
    parsed = reports.parse(rest[..size]) catch problem {
      lines.push(:rejected(@lines_read, problem))
      @rejected += 1
      none
    }

    if parsed is some(report) {
      lines.push(:report(@lines_read, batch.size))
      batch.push(report)
    }

    rest = rest[size..]
  }

  verdicts = target.receive(batch)
  @rejected += verdicts.count(verdict => verdict is :before_cutoff)
  var answers = ""
  for line in lines {
    match line {
      :report(number, at) if verdicts[at] is :before_cutoff => {
        answers.add("line {number} rejected: {before_cutoff}\n")
      }
      // The verdict comes last, so that an answer that's cut short can't pass for another report's.
      :report(_, at) => {
        report = batch[at]
        answers.add("{report.machine} {report.generation} {report.sequence} {verdicts[at].name}\n")
      }
      :rejected(number, problem) => answers.add("line {number} rejected: {problem.message}\n")
    }
  }

  io.write_stdout(answers)
  target.compact_if_due()
}

// Reads the input to its end, and returns the number of lines that were rejected. Whole lines are
// answered as soon as they arrive, since a sender may wait for one answer before it sends more.
pub fn run(edit target: Store, take source: Input) -> Size {
  claim never uses Stdout except [Feed.handle]
  claim if succeeds { last Input.next returned none }
  claim if succeeds { Store.finish returned _ }
  claim if succeeds {
    (result > 0)
      == (reports.parse failed _
        or any Store.receive(_, _) returned verdicts { verdicts.has(:before_cutoff) })
  }

  // A feed may be stopped while it waits, so it never waits with a compaction still to try.
  claim before Input.next(_) {
    Store.compact_if_due called and after Store.receive returned _ { Store.compact_if_due called }
  }

  // This can't be left to a later feed, which would take a recovered log for one large snapshot.
  target.compact_if_due()

  var feed = Feed {}, pending = List<u8>()
  while source.next() is some(chunk) {
    if chunk.find_last('\n') is some(newline) {
      pending.extend(chunk[..=newline])
      feed.handle(edit target, pending)
      pending = copy chunk[newline + 1..]
    } else {
      pending.extend(chunk)
    }
  }

  if not pending.is_empty() { feed.handle(edit target, pending) }
  target.finish()
  feed.rejected
}
