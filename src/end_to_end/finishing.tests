// A feed that finishes normally leaves nothing to recover.
import server/scenarios { main_host, run_command, set_disk_fault }
import ./scenes {
  Past, back_up, log_bytes, numbered, printed, restore, view_commands, with_past, with_store,
}

// Flips a bit in the last report for the slot A, and then puts it back.
fn check_damage_is_refused() {
  intact = back_up()
  var damaged = copy intact
  for edit log in damaged {
    if log.find_last('A') is some(at) { log[at] ^= 1 }
  }

  restore(damaged)
  for command in view_commands + ["feed s"] {
    refused = run_command(command)
    expect refused.exit_code == 2 and refused.stdout == ""
  }

  expect back_up() == damaged
  restore(intact)
}

// There's no room here for the copy of the log that's made after a crash.
fn check_no_recovery_is_needed() {
  free_bytes = main_host().edit_disk(disk => replace(edit disk.free_bytes, 0))
  expect run_command("feed s in") == printed("m 1 1 duplicate\n")
  main_host().edit_disk(disk => { disk.free_bytes = free_bytes })
}

fn with_reports(count: Size, scene: fn()) {
  with_store(() => {
    expect run_command("feed s", input: numbered(count, n => "m 1 {n} A 1\n"))
      == printed(numbered(count, n => "m 1 {n} applied\n"))
    scene()
  })
}

test "a flipped bit in a record of 39 or 40 reports is refused" with scenarios {
  with_reports(each(39, 40), check_damage_is_refused)
}

test "a store of 39 or 40 reports needs no room to answer a repeat" with scenarios {
  with_reports(each(39, 40), check_no_recovery_is_needed)
}

test "a store of 40 reports takes more" with scenarios {
  with_reports(40, () => {
    expect run_command("feed s", input: "m 1 1 A 1\nm 1 42 A -3\nm 1 40 A 1\n")
      == printed("m 1 1 duplicate\nm 1 42 applied\nm 1 40 duplicate\n")
    expect run_command("audit s") == printed("m A 37 uncounted missing 1\n")
  })
}

test "a log that an earlier version left with no mark opens, and is protected once it's fed"
    with scenarios {
  with_reports(40, () => {
    scenarios.write_file("s/inbox.0", log_bytes("s/inbox.0")[..504])  // That's just the 40 reports.
    expect run_command("counts s") == printed("m A 40\n")
    expect run_command(each("feed s", "feed s in")).exit_code == 0
    check_damage_is_refused()
    check_no_recovery_is_needed()
  })
}

test "wherever in a sector its last record ends, a feed leaves nothing to recover" with scenarios {
  set_time_limit(120s)
  with_past(each(Past.all), () => {
    start = back_up()
    for size in 1..=530 {
      restore(start)
      expect run_command("feed s", input: "m 1 2 {"A".repeat(size)} 1\n").exit_code == 0
      check_damage_is_refused()
      check_no_recovery_is_needed()
    }
  })
}

const mark_was_lost = "the disk is full, and the next feed may need room to recover the store"

// A power cut is a crash, even if it comes after the feed has finished.
test "whatever fails, a feed that finishes leaves nothing to recover" with scenarios {
  input = each("", "m 1 1 A 10\n", "m 1 2 A -1\n")
  with_past(each(:fed, :crashed), () => {
    fed = simulate(except: [:power_loss], () => run_command("feed s", input))
    if fed.stderr.contains(mark_was_lost) {
      expect not fed.stdout.contains("applied")
    } else if fed.exit_code == 0 {
      check_no_recovery_is_needed()
    }
  })
}

test "a mark that's cut short as the log is opened is written again" with scenarios {
  with_past(:fed, () => {
    fed = simulate(replay: "cut_short(file_write, 1)", () => run_command("feed s in"))
    expect fed == printed("m 1 1 duplicate\n")
    check_no_recovery_is_needed()
  })
}

test "a disk that takes no write still answers a repeat, with a warning" with scenarios {
  with_past(:fed, () => {
    faults = "cut_short(file_write, 1), cut_short(file_write, 2), cut_short(file_write, 3)"
    fed = simulate(replay: faults, () => run_command("feed s in"))
    expect fed.exit_code == 0 and fed.stdout == "m 1 1 duplicate\n"
    expect fed.stderr.contains(mark_was_lost)
  })
}

test "a feed with no input doesn't finish if there's no room to recover" with scenarios {
  with_past(:crashed, () => {
    set_disk_fault(:full)
    refused = run_command("feed s")
    expect refused.exit_code == 2
    expect refused.stderr.ends_with("refill-inbox: the disk has no room to recover the store\n")
  })
}
