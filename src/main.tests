// These tests run the real main on a simulated computer.
import server/scenarios {
  CommandResult, becomes_true, check_all_or_nothing, check_concurrent, main_host, power_loss,
  read_file, run_command, set_disk_fault, start_command,
}
import ./model
import ./samples { Sample }
import ./end_to_end/scenes {
  kill_during_sync, log_paths, printed, reports_of_turn, views_of_store, with_no_store, with_store,
}

test "feed answers each report, and remembers it in the next run" with scenarios {
  with_store(() => {
    expect run_command("feed s in") == printed("m 1 1 applied\n")
    expect run_command("feed s", input: "m 1 1 A 10\nm 2 1 A -1\nm 2 1 A -1\n")
      == printed("m 1 1 duplicate\nm 2 1 applied\nm 2 1 duplicate\n")
  })
}

test "a bad line is rejected in its place, and the others are applied" with scenarios {
  with_store(() => {
    expect run_command("feed s", input: "m 1 1 A 10\n\nm 1 2 A\nm 1 2 A -1\n") == CommandResult {
      exit_code: 1,
      stdout: "m 1 1 applied\n"
        + "line 3 rejected: expected MACHINE GENERATION SEQUENCE SLOT CHANGE\n"
        + "m 1 2 applied\n",
      stderr: "refill-inbox: rejected 1 line\n",
    }
  })
}

test "a report that's cut short doesn't use up its number" with scenarios {
  with_store(() => {
    expect run_command("feed s", input: "m 1 1 A -1").stdout
      == "line 1 rejected: it doesn't end with a newline, so it may have been cut short\n"
    expect run_command("feed s", input: "m 1 1 A -12\n") == printed("m 1 1 applied\n")
  })
}

test "an invisible character doesn't make a repeat count again" with scenarios {
  char = each('\u{200b}', '\u{2060}', '\u{ad}')
  with_store(() => {
    expect run_command("feed s", input: "m 1 1 A 1\nm{char} 1 1 A 1\n").stdout
      == "m 1 1 applied\nline 2 rejected: "
        + "a name has a control character, an unusual space or an invisible character\n"
    expect run_command("counts s") == printed("m A 1\n")
  })
}

test "each line is answered as it arrives, even if it comes in pieces" with scenarios {
  with_store(() => {
    feeder = start_command("feed s")
    feeder.type_text("m 1 1 A 10\nm 1")
    expect becomes_true(1s, () => feeder.stdout() == "m 1 1 applied\n")
    feeder.type_text(" 2 A")
    scenarios.wait(1s)
    feeder.type_text(" -1\n")
    feeder.close_input()
    expect feeder.wait_for_exit(1s) == 0
    expect feeder.stdout() == "m 1 1 applied\nm 1 2 applied\n"
  })
}

test "line numbers and rejections carry on from one batch to the next" with scenarios {
  with_store(() => {
    feeder = start_command("feed s")
    for batch in ["m 1 1 A 10\nbad\n", "\nbad\n", "m 1 2 A -1\n"] {
      feeder.type_text(batch)
      scenarios.wait(1s)
    }

    feeder.close_input()
    expect feeder.wait_for_exit(1s) == 1
    reason = "rejected: expected MACHINE GENERATION SEQUENCE SLOT CHANGE"
    expect feeder.stdout() == "m 1 1 applied\nline 2 {reason}\nline 4 {reason}\nm 1 2 applied\n"
    expect feeder.stderr() == "refill-inbox: rejected 2 lines\n"
  })
}

test "a second feed is refused while one is running" with scenarios {
  with_store(() => {
    feeder = start_command("feed s")
    scenarios.wait(1s)
    expect run_command("feed s in") == CommandResult {
      exit_code: 2,
      stderr: "refill-inbox: another process is using the journal: busy\n",
    }

    feeder.close_input()
    expect feeder.wait_for_exit(1s) == 0
    expect run_command("feed s in") == printed("m 1 1 applied\n")
  })
}

test "a missing input creates no store" with scenarios {
  with_store(() => {
    expect run_command("feed t x")
      == CommandResult { exit_code: 2, stderr: "refill-inbox: \"x\": no such file or folder\n" }
    expect read_file("t/inbox.0") is none
  })
}

test "feed stops when nobody reads its answers" with scenarios {
  with_store(() => {
    feeder = start_command("feed s")
    feeder.close_output()
    feeder.type_text("m 1 1 A 10\n")
    expect feeder.wait_for_exit(1m) == 2
  })
}

test "counts and gaps are sorted, and can be limited to one machine" with scenarios {
  with_store(() => {
    _ = run_command("feed s", input: "n 10 1 B 4\nn 9 9 A -1\nn 9 5 A -1\nn 9 7 B 1\nm 1 1 A 3\n")
    expect run_command("counts s") == printed("m A 3\nn A -2\nn B 5\n")
    expect run_command("counts s m") == printed("m A 3\n")
    expect run_command("gaps s n")
      == printed("n 9 watermark 9 missing 1-4,6,8\nn 10 watermark 1 missing none\n")
  })
}

test "a mistyped store or machine is an error, and not an empty list" with scenarios {
  with_store(() => {
    view = each("counts", "gaps", "audit")
    expect run_command("{view} s") == printed("")
    expect run_command("{view} s m")
      == CommandResult { exit_code: 2, stderr: "refill-inbox: no report has come from m\n" }
    expect run_command("{view} t") == CommandResult {
      exit_code: 2,
      stderr: "refill-inbox: there's no store in t, or one of its files is missing\n",
    }
  })
}

test "a running feed's reports can be viewed" with scenarios {
  with_store(() => {
    feeder = start_command("feed s")
    feeder.type_text("m 1 2 A 10\n")
    expect becomes_true(1s, () => feeder.stdout() == "m 1 2 applied\n")
    expect run_command("counts s") == printed("m A 10\n")
    expect run_command("gaps s") == printed("m 1 watermark 2 missing 1\n")
    expect run_command("audit s") == printed("m A 10 uncounted missing 1\n")
    feeder.close_input()
    expect feeder.wait_for_exit(1s) == 0
  })
}

test "the largest and smallest numbers are kept and printed whole" with scenarios {
  top = Int.max_value()
  bottom = Int.min_value()
  reports = "m {top} {top} A {top}\nm {top} 1 A {top}\nm 0 1 B {bottom}\nm 0 2 B {bottom}\n"
  with_store(() => {
    expect run_command(each("feed s", "feed s --compact-after 0"), input: reports).exit_code == 0
    expect run_command("counts s")
      == printed("m A 18446744073709551614\nm B -18446744073709551616\n")
    expect run_command("gaps s")
      == printed("m 0 watermark 2 missing none\nm {top} watermark {top} missing 2-{top - 1}\n")
  })
}

// Crashes and races

// Each change is a different power of two, so a count shows which reports are in it, and how often.
const first_reports = "m 1 1 A 1\nm 1 4 A 2\n"

const later_reports = "m 2 1 A 4\nm 1 2 A 8\nm 1 4 A 2\nn 1 3 B 16\nn 1 7 B 32\nn 2 2 B 64\n"
  + "m 1 6 C 256\nm 1 8 C 512\nm 1 7 C =1024\no 1 3 A 2048\no 1 2 emptied\no 1 1 B 4096\n"

test "whatever fails, a batch is saved whole or not at all" with scenarios {
  command = each("feed s", "feed s --compact-after 0")
  with_store(() => {
    _ = run_command("feed s", input: first_reports)

    // A crash can leave old bytes in whichever log file compaction has retired.
    check_all_or_nothing(
      command,
      input: later_reports,
      reads: views_of_store,
      ignored_files: log_paths,
    )
  })
}

test "two commands at once act as if one ran after the other" with scenarios {
  compacting = "feed s --compact-after 0"
  (first, second) = each(
    (compacting, compacting),
    (compacting, "counts s"),
    (compacting, "gaps s"),
    (compacting, "audit s"),
    ("counts s", compacting),
    ("gaps s", "feed s"),
  )

  with_store(() => {
    _ = run_command("feed s", input: first_reports)
    check_concurrent(
      first,
      second,
      reads: views_of_store,
      busy: ["another process is using"],
      first_input: later_reports,
      second_input: later_reports + "m 1 3 A 128\n",
    )
  })
}

fn stream() -> List<Sample> {
  [
    Sample { machine: :a, generation: 1, sequence: 3, slot: :a, effect: :change(1) },
    Sample { machine: :a, generation: 2, sequence: 3, slot: :a, effect: :change(2) },
    Sample { machine: :a, generation: 1, sequence: 1, slot: :a, effect: :change(4) },
    Sample { machine: :b, generation: 1, sequence: 2, slot: :a, effect: :change(8) },
    Sample { machine: :a, generation: 1, sequence: 4, slot: :a, effect: :stocktake(16) },
  ]
}

// Sends the reports one at a time, and returns the answers that came before the feed ended.
fn feed_slowly(samples: [Sample]) -> Text {
  feeder = start_command("feed s --compact-after 0")
  for sample in samples {
    feeder.type_text(model.input([sample]))
    scenarios.wait(1s)
  }

  feeder.close_input()
  _ = feeder.wait_for_exit(1h)
  feeder.stdout()
}

// The answers to `sent`, from a store that already has the first `kept` of them.
fn answers_to(sent: [Sample], kept: Size) -> Text {
  var accepted = copy sent[..kept]
  model.feed(edit accepted, sent)
}

test "whatever fails, what was acknowledged is kept, and the counts match the gaps" with scenarios {
  with_no_store(() => {
    sent = stream()
    answers = simulate(() => feed_slowly(sent))

    acknowledged = answers.count("\n")
    expect answers == answers_to(sent[..acknowledged], kept: 0)

    // A report that was written but never acknowledged may show here, until the power fails.
    possible = List.filled_by(sent.size - acknowledged + 1, i => copy sent[..acknowledged + i])
    expect possible.map(kept => model.counts(kept)).has(run_command("counts s").stdout)
    expect possible.map(kept => model.gaps(kept)).has(run_command("gaps s").stdout)
    expect possible.map(kept => model.audit(kept)).has(run_command("audit s").stdout)

    // Once a feed has recovered the store, the counts, the gaps and the verdicts have to agree.
    expect run_command("feed s").exit_code == 0
    counts = run_command("counts s")
    kept = possible.first_where(reports => counts == printed(model.counts(reports)))
      else panic("an acknowledged report was lost, or one was counted twice")
    expect run_command("gaps s") == printed(model.gaps(kept))
    expect run_command("audit s") == printed(model.audit(kept))
    expect run_command("feed s", input: model.input(sent)) == printed(answers_to(sent, kept.size))

    // Every report has now been acknowledged, if only as a duplicate.
    power_loss()
    expect run_command("counts s") == printed(model.counts(sent))
    expect run_command("gaps s") == printed(model.gaps(sent))
    expect run_command("audit s") == printed(model.audit(sent))
  })
}

test "nothing is acknowledged while the disk is full or failing" with scenarios {
  with_store(() => {
    set_disk_fault(each(:full, :error))
    refused = run_command("feed s in")
    expect refused.exit_code == 2 and refused.stdout == ""

    set_disk_fault(:ok)
    expect run_command("feed s in") == printed("m 1 1 applied\n")
    expect run_command("counts s") == printed("m A 10\n")
  })
}

test "a report that's acknowledged as a duplicate after a crash survives a power cut"
    with scenarios {
  with_store(() => {
    _ = simulate(() => run_command("feed s in"))
    expect run_command("feed s in").exit_code == 0
    power_loss()
    expect run_command("counts s") == printed("m A 10\n")
  })
}

test "a report that was never synced isn't acknowledged while there's no room to recover it"
    with scenarios {
  with_store(() => {
    // The feed is killed after it has written the report, and before the sync ends.
    feeder = start_command("feed s")
    scenarios.wait(1s)
    set_disk_fault(:slow(1m))
    feeder.type_text("m 1 1 A 10\n")
    scenarios.wait(1s)
    feeder.signal(:kill)
    set_disk_fault(:full)
    expect feeder.stdout() == ""
    expect run_command("counts s") == printed("m A 10\n")

    refused = run_command("feed s in")
    expect refused.exit_code == 2 and refused.stdout == ""
    expect refused.stderr.ends_with("refill-inbox: the disk has no room to recover the store\n")

    set_disk_fault(:ok)
    expect run_command("feed s in").stdout == "m 1 1 duplicate\n"
    power_loss()
    expect run_command("counts s") == printed("m A 10\n")
  })
}

test "however little room there is to recover and compact, an answer is kept" with scenarios {
  with_store(() => {
    _ = run_command("feed s", input: reports_of_turn(0))
    kill_during_sync("feed s", reports_of_turn(1))
    room = 50 * each(0..=30)
    main_host().edit_disk(disk => { disk.free_bytes = room })
    cramped = run_command("feed s --compact-after 0", input: "m 1 100 A 1\n")
    if room == 0 { expect cramped.exit_code == 2 }
    if room == 1500 { expect cramped.exit_code == 0 }

    power_loss()
    counts = run_command("counts s")
    if cramped.exit_code == 0 {
      expect cramped.stdout == "m 1 100 duplicate\n" and counts == printed("m A 100\n")
    } else {
      expect cramped.exit_code == 2 and cramped.stdout == ""
      expect counts == printed("m A 50\n") or counts == printed("m A 100\n")
    }
  })
}

test "whatever fails as a feed recovers and compacts, the counts and gaps are kept" with scenarios {
  with_store(() => {
    _ = run_command("feed s", input: first_reports + later_reports)
    power_loss()
    before = views_of_store.map(view => run_command(view))
    _ = simulate(() => run_command("feed s --compact-after 0"))
    expect views_of_store.map(view => run_command(view)) == before
  })
}
