// A store whose files change under a running feed.
import server/scenarios { run_command, set_disk_fault, start_command }
import ./scenes { back_up, log_paths, numbered, printed, reports_of_turn, restore, with_store }

type Mishap = restored | removed | swapped | cut | garbled

fn Mishap.strike(self, backup: [List<u8>]) {
  if self is :removed | :swapped {
    for path in log_paths { scenarios.remove_file(path) }
  }

  match self {
    :restored | :swapped => restore(backup)
    :cut => restore([[], []])
    :garbled => restore(back_up().map(log => log.replace(" ", "!")))
    :removed => {}
  }
}

test "a report that's gone from the store isn't called a duplicate" with scenarios {
  with_store(() => {
    _ = run_command("feed s in")
    backup = back_up()
    feeder = start_command("feed s")
    feeder.type_text("m 1 2 A -1\n")
    scenarios.wait(1s)
    each(Mishap.all).strike(backup)
    scenarios.wait(1s)
    feeder.type_text("m 1 2 A -1\n")
    feeder.close_input()
    expect feeder.wait_for_exit(1m) == 2
    expect feeder.stdout() == "m 1 2 applied\n"
  })
}

type Ticks = Int where 0 <= it <= 24

// Each sync takes a tick, so a mishap can strike as the feed opens, saves, compacts or waits.
fn check_answers_after(mishap: Mishap, backed_up: Ticks, struck: Ticks, compacts: Bool) {
  with_store(() => {
    _ = run_command("feed s", input: "m 1 1 A 1\n")
    var backup = back_up(), sent = reports_of_turn(0)
    _ = run_command("feed s", input: sent)
    set_disk_fault(:slow(1s))
    feeder = start_command(if compacts { "feed s --compact-after 0" } else { "feed s" })
    scenarios.wait(500ms)
    for tick in 0..struck {
      if tick % 4 == 3 {
        batch = reports_of_turn(tick / 4 + 1)
        feeder.type_text(batch)
        sent.add(batch)
      }

      scenarios.wait(900ms)
      if tick + 1 == backed_up { backup = back_up() }
    }

    mishap.strike(backup)
    scenarios.wait(1m)
    answered = feeder.stdout()
    feeder.type_text(sent)
    feeder.close_input()
    if feeder.wait_for_exit(1m) == 0 {
      expect run_command("counts s") == printed("m A {sent.count("\n")}\n")
    } else {
      expect feeder.exit_code() == 2 and feeder.stdout() == answered
    }
  })
}

test "whatever befalls its store, and whenever, a feed then only acknowledges what's on disk" (
  mishap: Mishap,
  moments: [Ticks; 2],
  compacts: Bool,
) with scenarios {
  [backed_up, struck] = moments.sorted() else panic("there are two")
  check_answers_after(mishap, backed_up, struck, compacts)
}

test "a backup that's restored during a compaction isn't taken for its snapshots" with scenarios {
  check_answers_after(:restored, backed_up: 1, struck: each(1..=12), compacts: true)
}

test "a feed goes on if its store is written over with what it already held" with scenarios {
  with_store(() => {
    feeder = start_command(each("feed s", "feed s --compact-after 0"))
    feeder.type_text(numbered(300, n => "m 1 {1000 - 2 * n} A 1\n"))
    scenarios.wait(1s)
    restore(back_up())
    feeder.type_text("m 1 998 A 1\nm 1 1 A 1\n")
    feeder.close_input()
    expect feeder.wait_for_exit(1m) == 0
    expect feeder.stdout().ends_with("m 1 998 duplicate\nm 1 1 applied\n")
    expect run_command("counts s") == printed("m A 301\n")
  })
}

test "a repeat to an untouched store is a duplicate, even on a full disk" with scenarios {
  with_store(() => {
    _ = run_command("feed s in")
    if each(false, true) { set_disk_fault(:full) }
    feeder = start_command(each("feed s", "feed s --compact-after 0"))
    scenarios.wait(1s)
    set_disk_fault(:full, optional: true)
    feeder.type_text("m 1 1 A 10\n")
    feeder.close_input()
    expect feeder.wait_for_exit(1m) == 0
    expect feeder.stdout() == "m 1 1 duplicate\n"
  })
}
