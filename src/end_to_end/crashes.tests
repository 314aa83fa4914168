// Kills, power cuts, failing disks and commands that race.
import server/scenarios {
  check_all_or_nothing, check_concurrent, main_host, power_loss, run_command, set_disk_fault,
  start_command,
}
import ../model
import ../samples { Sample }
import ./scenes {
  kill_during_sync, log_paths, model_views, printed, read_views, reports_of_turn, view_commands,
  with_no_store, with_store,
}

// Each change is a different power of two, so a count shows which reports are in it, and how often.
const first_reports = "m 1 1 A 1\nm 1 4 A 2\n"

const later_reports = "m 2 1 A 4\nm 1 2 A 8\nm 1 4 A 2\nn 1 3 B 16\nn 1 7 B 32\nn 2 2 B 64\n"
  + "m 1 6 C 256\nm 1 8 C 512\nm 1 7 C =1024\no 1 3 A 2048\no 1 2 emptied\no 1 1 B 4096\n"

test "whatever fails, a batch is saved whole or not at all" with scenarios {
  command = each("feed s", "feed s --compact-after 0")
  with_store(() => {
    _ = run_command("feed s", input: first_reports)

    // A crash can leave old bytes in whichever log file compaction has retired.
    check_all_or_nothing(
      command,
      input: later_reports,
      reads: view_commands,
      ignored_files: log_paths,
    )
  })
}

test "two commands at once act as if one ran after the other" with scenarios {
  compacting = "feed s --compact-after 0"
  (first, second) = each(
    (compacting, compacting),
    (compacting, "counts s"),
    (compacting, "gaps s"),
    (compacting, "audit s"),
    ("counts s", compacting),
    ("gaps s", "feed s"),
  )

  with_store(() => {
    _ = run_command("feed s", input: first_reports)
    check_concurrent(
      first,
      second,
      reads: view_commands,
      busy: ["another process is using"],
      first_input: later_reports,
      second_input: later_reports + "m 1 3 A 128\n",
    )
  })
}

fn stream() -> List<Sample> {
  [
    Sample { machine: :a, generation: 1, sequence: 3, slot: :a, effect: :change(1) },
    Sample { machine: :a, generation: 2, sequence: 3, slot: :a, effect: :change(2) },
    Sample { machine: :a, generation: 1, sequence: 1, slot: :a, effect: :change(4) },
    Sample { machine: :b, generation: 1, sequence: 2, slot: :a, effect: :change(8) },
    Sample { machine: :a, generation: 1, sequence: 4, slot: :a, effect: :stocktake(16) },
  ]
}

// Sends the reports one at a time, and returns the answers that came before the feed ended.
fn feed_slowly(samples: [Sample]) -> Text {
  feeder = start_command("feed s --compact-after 0")
  for sample in samples {
    feeder.type_text(model.input([sample]))
    scenarios.wait(1s)
  }

  feeder.close_input()
  _ = feeder.wait_for_exit(1h)
  feeder.stdout()
}

// The answers to `sent`, from a store that already has the first `kept` of them.
fn answers_to(sent: [Sample], kept: Size) -> Text {
  var accepted = copy sent[..kept]
  model.feed(edit accepted, sent)
}

test "whatever fails, what was acknowledged is kept, and the counts match the gaps" with scenarios {
  with_no_store(() => {
    sent = stream()
    answers = simulate(() => feed_slowly(sent))

    acknowledged = answers.count("\n")
    expect answers == answers_to(sent[..acknowledged], kept: 0)

    // A report that was written but never acknowledged may show here, until the power fails.
    possible = List.filled_by(sent.size - acknowledged + 1, i => copy sent[..acknowledged + i])
    for at, view in read_views() {
      expect possible.any(kept => model_views(kept)[at].stdout == view.stdout)
    }

    // Once a feed has recovered the store, the counts, the gaps and the verdicts have to agree.
    expect run_command("feed s").exit_code == 0
    views = read_views()
    kept = possible.first_where(reports => views == model_views(reports))
      else panic("an acknowledged report was lost or counted twice, or the views disagree")
    expect run_command("feed s", input: model.input(sent)) == printed(answers_to(sent, kept.size))

    // Every report has now been acknowledged, if only as a duplicate.
    power_loss()
    expect read_views() == model_views(sent)
  })
}

test "nothing is acknowledged while the disk is full or failing" with scenarios {
  with_store(() => {
    set_disk_fault(each(:full, :error))
    refused = run_command("feed s in")
    expect refused.exit_code == 2 and refused.stdout == ""

    set_disk_fault(:ok)
    expect run_command("feed s in") == printed("m 1 1 applied\n")
    expect run_command("counts s") == printed("m A 10\n")
  })
}

test "a report that's acknowledged as a duplicate after a crash survives a power cut"
    with scenarios {
  with_store(() => {
    _ = simulate(() => run_command("feed s in"))
    expect run_command("feed s in").exit_code == 0
    power_loss()
    expect run_command("counts s") == printed("m A 10\n")
  })
}

test "a report that was never synced isn't acknowledged while there's no room to recover it"
    with scenarios {
  with_store(() => {
    kill_during_sync("feed s", "m 1 1 A 10\n")
    set_disk_fault(:full)
    expect run_command("counts s") == printed("m A 10\n")

    refused = run_command("feed s in")
    expect refused.exit_code == 2 and refused.stdout == ""
    expect refused.stderr.ends_with("refill-inbox: the disk has no room to recover the store\n")

    set_disk_fault(:ok)
    expect run_command("feed s in").stdout == "m 1 1 duplicate\n"
    power_loss()
    expect run_command("counts s") == printed("m A 10\n")
  })
}

test "however little room there is to recover and compact, an answer is kept" with scenarios {
  with_store(() => {
    _ = run_command("feed s", input: reports_of_turn(0))
    kill_during_sync("feed s", reports_of_turn(1))
    room = 50 * each(0..=30)
    main_host().edit_disk(disk => { disk.free_bytes = room })
    cramped = run_command("feed s --compact-after 0", input: "m 1 100 A 1\n")
    if room == 0 { expect cramped.exit_code == 2 }
    if room == 1500 { expect cramped.exit_code == 0 }

    power_loss()
    counts = run_command("counts s")
    if cramped.exit_code == 0 {
      expect cramped.stdout == "m 1 100 duplicate\n" and counts == printed("m A 100\n")
    } else {
      expect cramped.exit_code == 2 and cramped.stdout == ""
      expect counts == printed("m A 50\n") or counts == printed("m A 100\n")
    }
  })
}

test "whatever fails as a feed recovers and compacts, the counts and gaps are kept" with scenarios {
  with_store(() => {
    _ = run_command("feed s", input: first_reports + later_reports)
    power_loss()
    before = read_views()
    _ = simulate(() => run_command("feed s --compact-after 0"))
    expect read_views() == before
  })
}
