// Feeds lines of reports to a store, and answers each one on standard output.
import io
import ./inbox { Verdict }
import ./input { Input }
import ./reports { Problem, Report }
import ./store { Store }

// A line that isn't blank. A report is named by its position in the batch.
type Line = report(number: Size, at: Size) | unreadable(number: Size, Problem)

// The lines that have arrived together, and the reports that were read from them.
data Batch { lines: List<Line> = [], reports: List<Report> = [] }

type Answer = acknowledged(report: read Report, Verdict) | rejected(number: Size, reason: Str)

const before_cutoff = "it's earlier than a report that an older version saved"

type Feed { lines_read: Size = 0, rejected: Size = 0 }

// True if, in the calls so far, the parser or the store has turned a line down.
pub spec fn is_any_line_rejected() -> Bool {
  reports.parse failed _
    or any Store.receive(_, _) returned verdicts { verdicts.has(:before_cutoff) }
}

spec fn line_count(text: [u8]) -> Int {
  text.count(byte => byte == '\n') + (if text.is_empty() or text.last() == '\n' { 0 } else { 1 })
}

spec fn Batch.has_line_for_each_report(self) -> Bool {
  every at in 0..@reports.size {
    any line in @lines { line is :report(_, named) and named == at }
  }
}

// Numbers the lines on from those of the batch before.
fn Feed.parse(edit self, text: [u8]) -> Batch {
  claim (any line in result.lines { line is :unreadable(_, _) }) == reports.parse failed _
  claim result.has_line_for_each_report()

  var batch = Batch {}, rest = text
  while not rest.is_empty() {
    invariant @lines_read + line_count(rest) == old @lines_read + line_count(text)

    size = if rest.find('\n') is some(newline) { newline + 1 } else { rest.size }
    @lines_read += 1
    parsed = reports.parse(rest[..size]) catch problem {
      batch.lines.push(:unreadable(@lines_read, problem))
      none
    }

    if parsed is some(report) {
      batch.lines.push(:report(@lines_read, batch.reports.size))
      batch.reports.push(report)
    }

    rest = rest[size..]
  }

  batch
}

fn Batch.answers(self, verdicts: [Verdict]) -> List<Answer> {
  claim result.size == @lines.size and every index, line in @lines {
    (result[index] is :rejected(_, _))
      == (line is not :report(_, at) or verdicts.get(at) == :before_cutoff)
  }

  @lines.map(line => match line {
    :unreadable(number, problem) => :rejected(number, problem.message)
    :report(number, at) if verdicts[at] is :before_cutoff => :rejected(number, before_cutoff)
    :report(_, at) => :acknowledged(@reports[at], verdicts[at])
  })
}

fn text_of(answers: [Answer]) -> Text {
  var text = ""
  for answer in answers {
    match answer {
      // The verdict comes last, so that an answer that's cut short can't pass for another report's.
      :acknowledged(report, verdict) => {
        text.add("{report.machine} {report.generation} {report.sequence} {verdict.name}\n")
      }
      :rejected(number, reason) => text.add("line {number} rejected: {reason}\n")
    }
  }

  text
}

// Saves the reports in these lines with one sync, and then answers the lines in order.
fn Feed.handle(edit self, edit target: Store, text: [u8]) {
  claim before io.write_stdout(_) { Store.receive returned _ }
  claim Store.receive.calls.size == 1
  claim if succeeds { io.write_stdout returned _ }

  // Both counts carry on from the batch before.
  claim @lines_read == old @lines_read + line_count(text)
  claim @rejected >= old @rejected
  claim (fails and Store.receive failed _) or (@rejected > old @rejected) == is_any_line_rejected()

  // The store gets every report that was read, and nothing from a line that was rejected.
  claim before Store.receive(_, batch) {
    every report in batch {
      any reports.parse(_) returned parsed { parsed == report }
    }
  }

  claim before Store.receive(_, batch) {
    every reports.parse(_) returned parsed {
      if parsed is some(report) { batch.has(report) }
    }
  }

  batch = @parse(text)
  verdicts = target.receive(batch.reports)
  answers = batch.answers(verdicts)
  @rejected += answers.count(answer => answer is :rejected(_, _))
  io.write_stdout(text_of(answers))
}

// Reads the input to its end, and returns the number of lines that were rejected. Whole lines are
// answered as soon as they arrive, since a sender may wait for one answer before it sends more.
pub fn run(edit target: Store, take source: Input) -> Size {
  claim never uses Stdout except [Feed.handle]
  claim if succeeds { last Input.next returned none }
  claim if succeeds { Store.finish returned _ }
  claim if succeeds { (result > 0) == is_any_line_rejected() }

  // A feed may be stopped while it waits, so it never waits with a compaction still to try.
  claim before Input.next(_) {
    Store.compact_if_due called and after Store.receive returned _ { Store.compact_if_due called }
  }

  // This can't be left to a later feed, which would take a recovered log for one large snapshot.
  target.compact_if_due()

  var feed = Feed {}, pending = List<u8>()
  while source.next() is some(chunk) {
    invariant (feed.rejected > 0) == is_any_line_rejected()

    if chunk.find_last('\n') is some(newline) {
      pending.extend(chunk[..=newline])
      feed.handle(edit target, pending)
      target.compact_if_due()
      pending = copy chunk[newline + 1..]
    } else {
      pending.extend(chunk)
    }
  }

  if not pending.is_empty() {
    feed.handle(edit target, pending)
    target.compact_if_due()
  }

  target.finish()
  feed.rejected
}
