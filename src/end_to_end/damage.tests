// A log that was damaged between one command and the next.
import server/scenarios { power_loss, run_command }
import ./scenes { log_bytes, printed, with_store }

test "a store that has lost its log isn't taken for an empty one" with scenarios {
  with_store(() => {
    _ = run_command("feed s in")
    scenarios.remove_file("s/inbox.0")
    refused = run_command(each("counts s", "feed s in"))
    expect refused.exit_code == 2 and refused.stdout == ""
  })
}

test "a changed byte in an earlier record is refused, and not skipped" with scenarios {
  with_store(() => {
    _ = run_command("feed s", input: "lobby 1 1 A 10\n")
    _ = run_command("feed s in")
    var log = log_bytes("s/inbox.0")
    at = log.find_bytes("lobby") else panic("the report isn't in the log")
    log[at] = 'h'
    scenarios.write_file("s/inbox.0", log)

    refused = run_command(each("counts s", "feed s in"))
    expect refused.exit_code == 2 and refused.stdout == "" and refused.stderr.contains("damaged")
  })
}

// Each of the log's lines has a newline at both ends.
fn last_line_start(log: [u8]) -> Int {
  log[..log.size - 1].find_last('\n') else panic("the log has no whole line")
}

// Feeds two records, and returns the log as far as the end of the second, and the mark that follows
// it. The log adds that mark, a short line, once the record has been synced.
fn feed_two_records() -> (List<u8>, List<u8>) {
  _ = run_command("feed s in")
  _ = run_command("feed s", input: "porch 1 1 A 5\nm 1 2 A -1\n")
  log = log_bytes("s/inbox.0")
  used = log[..=log.find_last('\n') else panic("the log has no lines")]
  mark_at = last_line_start(used)
  (copy used[..mark_at], copy used[mark_at..])
}

test "a flipped bit anywhere in the records is refused, and the log is left alone" with scenarios {
  with_store(() => {
    (records, mark) = feed_two_records()
    for at in 0..records.size {
      var log = records + mark
      log[at] ^= 1
      scenarios.write_file("s/inbox.0", log)
      for command in ["counts s", "feed s in"] {
        refused = run_command(command)
        expect refused.exit_code == 2 and refused.stdout == ""
        expect refused.stderr.contains("damaged")
      }

      expect log_bytes("s/inbox.0") == log
      expect scenarios.read_file_bytes("s/inbox.torn") is none
    }
  })
}

type Tear = cut | zeroed | changed

test "a damaged last record with no mark after it is dropped whole, and kept in inbox.torn"
    with scenarios {
  with_store(() => {
    (records, _) = feed_two_records()
    intact = records[..records.size - 2]
    log = match each(Tear.all) {
      :cut => copy intact
      :zeroed => concat([intact, List.filled(100, u8(0))])
      :changed => records.replace("porch", "qorch")
    }

    scenarios.write_file("s/inbox.0", log)
    expect run_command("counts s") == printed("m A 10\n")
    expect run_command("gaps s") == printed("m 1 watermark 1 missing none\n")
    expect scenarios.read_file_bytes("s/inbox.torn") is none

    recovered = run_command("feed s", input: "m 1 1 A 10\nporch 1 1 A 5\nm 1 2 A -1\n")
    expect recovered.exit_code == 0 and recovered.stderr.contains("saved in inbox.torn")
    expect recovered.stdout == "m 1 1 duplicate\nporch 1 1 applied\nm 1 2 applied\n"
    expect run_command("counts s") == printed("m A 9\nporch A 5\n")

    torn = log_bytes("s/inbox.torn")
    expect torn.contains("orch") and log.contains(torn)
  })
}

test "damage to the mark alone loses no report" with scenarios {
  with_store(() => {
    (records, mark) = feed_two_records()
    var log = records + mark
    log[records.size + each(0..mark.size)] ^= 1
    scenarios.write_file("s/inbox.0", log)
    recovered = run_command("feed s", input: "m 1 2 A -1\n")
    expect recovered.stdout == "m 1 2 duplicate\n" and recovered.stderr.contains("inbox.torn")
    expect run_command("counts s") == printed("m A 9\nporch A 5\n")
  })
}

test "a log that's cut between two records opens without the later one" with scenarios {
  with_store(() => {
    (records, _) = feed_two_records()
    scenarios.write_file("s/inbox.0", records[..last_line_start(records)])
    expect run_command("feed s", input: "m 1 2 A -1\n") == printed("m 1 2 applied\n")
    expect run_command("counts s") == printed("m A 9\n")
  })
}

test "a snapshot that's changed or cut short is refused" with scenarios {
  with_store(() => {
    _ = run_command("feed s --compact-after 0", input: "m 1 1 A 10\nporch 1 1 A 5\n")
    log = log_bytes("s/inbox.1")
    at = log.find_bytes("porch") else panic("the machine isn't in the log")
    scenarios.write_file("s/inbox.1", each(log.replace("porch", "qorch"), copy log[..at]))
    refused = run_command(each("counts s", "feed s in"))
    expect refused.exit_code == 2 and refused.stdout == "" and refused.stderr.contains("damaged")
  })
}

test "a power cut can take the mark, but not the record before it" with scenarios {
  with_store(() => {
    (records, mark) = feed_two_records()
    power_loss()
    log = log_bytes("s/inbox.0")
    expect log.starts_with(records) and not log.contains(mark)
    expect run_command("counts s") == printed("m A 9\nporch A 5\n")
  })
}
