// When the log is compacted, and how large it gets.
import server/scenarios { run_command, start_command }
import ./scenes { kill_during_sync, log_bytes, printed, reports_of_turn, with_store }

// The crash tests rely on this option to reach compaction with a few reports.
test "--compact-after decides whether a small log is compacted into the other file" with scenarios {
  (command, compacts) = each(("feed s", false), ("feed s --compact-after 0", true))
  with_store(() => {
    _ = run_command(command, input: "lobby 1 1 A 10\n")
    expect log_bytes("s/inbox.1").contains("lobby") == compacts
  })
}

const small_log_feed = "feed s --compact-after 1000"

// Leaves out the zeros that the log writes ahead of its records.
fn log_size() -> Int {
  (log_bytes("s/inbox.0") + log_bytes("s/inbox.1")).count(byte => byte != 0)
}

test "the log is still compacted if each crash is followed by a feed with no input" with scenarios {
  with_store(() => {
    for turn in 0..10 {
      kill_during_sync(small_log_feed, reports_of_turn(turn))
      expect run_command(small_log_feed).exit_code == 0
    }

    expect run_command("counts s") == printed("m A 500\n")
    expect log_size() < 2000
  })
}

// How a feed ends. The last two get no input.
type Ending = finished | killed | unheard | empty | stopped_while_idle

fn feed_until(ending: Ending, reports: Str) {
  match ending {
    :finished => expect run_command(small_log_feed, input: reports).exit_code == 0
    :killed => kill_during_sync(small_log_feed, reports)
    :unheard => {
      feeder = start_command(small_log_feed)
      feeder.close_output()
      feeder.type_text(reports)
      expect feeder.wait_for_exit(1m) == 2
    }
    :empty => expect run_command(small_log_feed).exit_code == 0
    :stopped_while_idle => {
      feeder = start_command(small_log_feed)
      scenarios.wait(1s)
      feeder.signal(:kill)
    }
  }
}

// A log that's recovered just short of its limit may then grow by the whole limit again.
test "however feeds end, the log stays within twice its limit and a batch" (endings: [Ending; 16])
    with scenarios {
  with_store(() => {
    var sent = 0
    for ending in endings {
      feed_until(ending, reports_of_turn(sent))
      if ending is :finished | :killed | :unheard { sent += 1 }
      expect log_size() < 2700
    }

    expect run_command("counts s").stdout == if sent == 0 { "" } else { "m A {sent * 50}\n" }
  })
}
