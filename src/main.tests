// What each command answers in daily use. These tests run the real main on a simulated computer, as
// do those in end_to_end/, which has a file for each other subject.
import server/scenarios { CommandResult, becomes_true, read_file, run_command, start_command }
import ./end_to_end/scenes { printed, with_store }

test "feed answers each report, and remembers it in the next run" with scenarios {
  with_store(() => {
    expect run_command("feed s in") == printed("m 1 1 applied\n")
    expect run_command("feed s", input: "m 1 1 A 10\nm 2 1 A -1\nm 2 1 A -1\n")
      == printed("m 1 1 duplicate\nm 2 1 applied\nm 2 1 duplicate\n")
  })
}

test "a bad line is rejected in its place, and the others are applied" with scenarios {
  with_store(() => {
    expect run_command("feed s", input: "m 1 1 A 10\n\nm 1 2 A\nm 1 2 A -1\n") == CommandResult {
      exit_code: 1,
      stdout: "m 1 1 applied\n"
        + "line 3 rejected: expected MACHINE GENERATION SEQUENCE SLOT CHANGE\n"
        + "m 1 2 applied\n",
      stderr: "refill-inbox: rejected 1 line\n",
    }
  })
}

test "a report that's cut short doesn't use up its number" with scenarios {
  with_store(() => {
    expect run_command("feed s", input: "m 1 1 A -1").stdout
      == "line 1 rejected: it doesn't end with a newline, so it may have been cut short\n"
    expect run_command("feed s", input: "m 1 1 A -12\n") == printed("m 1 1 applied\n")
  })
}

test "an invisible character doesn't make a repeat count again" with scenarios {
  char = each('\u{200b}', '\u{2060}', '\u{ad}')
  with_store(() => {
    expect run_command("feed s", input: "m 1 1 A 1\nm{char} 1 1 A 1\n").stdout
      == "m 1 1 applied\nline 2 rejected: "
        + "a name has a control character, an unusual space or an invisible character\n"
    expect run_command("counts s") == printed("m A 1\n")
  })
}

test "each line is answered as it arrives, even if it comes in pieces" with scenarios {
  with_store(() => {
    feeder = start_command("feed s")
    feeder.type_text("m 1 1 A 10\nm 1")
    expect becomes_true(1s, () => feeder.stdout() == "m 1 1 applied\n")
    feeder.type_text(" 2 A")
    scenarios.wait(1s)
    feeder.type_text(" -1\n")
    feeder.close_input()
    expect feeder.wait_for_exit(1s) == 0
    expect feeder.stdout() == "m 1 1 applied\nm 1 2 applied\n"
  })
}

test "line numbers and rejections carry on from one batch to the next" with scenarios {
  with_store(() => {
    feeder = start_command("feed s")
    for batch in ["m 1 1 A 10\nbad\n", "\nbad\n", "m 1 2 A -1\n"] {
      feeder.type_text(batch)
      scenarios.wait(1s)
    }

    feeder.close_input()
    expect feeder.wait_for_exit(1s) == 1
    reason = "rejected: expected MACHINE GENERATION SEQUENCE SLOT CHANGE"
    expect feeder.stdout() == "m 1 1 applied\nline 2 {reason}\nline 4 {reason}\nm 1 2 applied\n"
    expect feeder.stderr() == "refill-inbox: rejected 2 lines\n"
  })
}

test "a second feed is refused while one is running" with scenarios {
  with_store(() => {
    feeder = start_command("feed s")
    scenarios.wait(1s)
    expect run_command("feed s in") == CommandResult {
      exit_code: 2,
      stderr: "refill-inbox: another process is using the journal: busy\n",
    }

    feeder.close_input()
    expect feeder.wait_for_exit(1s) == 0
    expect run_command("feed s in") == printed("m 1 1 applied\n")
  })
}

test "a missing input creates no store" with scenarios {
  with_store(() => {
    expect run_command("feed t x")
      == CommandResult { exit_code: 2, stderr: "refill-inbox: \"x\": no such file or folder\n" }
    expect read_file("t/inbox.0") is none

    refused = run_command("counts t")
    expect refused.exit_code == 2 and refused.stdout == "" and refused.stderr.contains("no store")
  })
}

test "feed stops when nobody reads its answers" with scenarios {
  with_store(() => {
    feeder = start_command("feed s")
    feeder.close_output()
    feeder.type_text("m 1 1 A 10\n")
    expect feeder.wait_for_exit(1m) == 2
  })
}

test "counts and gaps are sorted, and can be limited to one machine" with scenarios {
  with_store(() => {
    _ = run_command("feed s", input: "n 10 1 B 4\nn 9 9 A -1\nn 9 5 A -1\nn 9 7 B 1\nm 1 1 A 3\n")
    expect run_command("counts s") == printed("m A 3\nn A -2\nn B 5\n")
    expect run_command("counts s m") == printed("m A 3\n")
    expect run_command("gaps s n")
      == printed("n 9 watermark 9 missing 1-4,6,8\nn 10 watermark 1 missing none\n")
  })
}

test "a mistyped store or machine is an error, and not an empty list" with scenarios {
  with_store(() => {
    view = each("counts", "gaps", "audit")
    expect run_command("{view} s") == printed("")
    expect run_command("{view} s m")
      == CommandResult { exit_code: 2, stderr: "refill-inbox: no report has come from m\n" }
    expect run_command("{view} t") == CommandResult {
      exit_code: 2,
      stderr: "refill-inbox: there's no store in t, or one of its files is missing\n",
    }
  })
}

test "a running feed's reports can be viewed" with scenarios {
  with_store(() => {
    feeder = start_command("feed s")
    feeder.type_text("m 1 2 A 10\n")
    expect becomes_true(1s, () => feeder.stdout() == "m 1 2 applied\n")
    expect run_command("counts s") == printed("m A 10\n")
    expect run_command("gaps s") == printed("m 1 watermark 2 missing 1\n")
    expect run_command("audit s") == printed("m A 10 uncounted missing 1\n")
    feeder.close_input()
    expect feeder.wait_for_exit(1s) == 0
  })
}

test "the largest and smallest numbers are kept and printed whole" with scenarios {
  top = Int.max_value()
  bottom = Int.min_value()
  reports = "m {top} {top} A {top}\nm {top} 1 A {top}\nm 0 1 B {bottom}\nm 0 2 B {bottom}\n"
  with_store(() => {
    expect run_command(each("feed s", "feed s --compact-after 0"), input: reports).exit_code == 0
    expect run_command("counts s")
      == printed("m A 18446744073709551614\nm B -18446744073709551616\n")
    expect run_command("gaps s")
      == printed("m 0 watermark 2 missing none\nm {top} watermark {top} missing 2-{top - 1}\n")
  })
}

test "odd lines and numbers get their exact answers, over two feeds" with scenarios {
  odd = "\u{feff}lobby 1 1 a3 +10\r\n\n  lobby\t01  +2 A3 =007 \r\nlobby\u{200b} 1 1 a3 +10\n"
    + "lobby 1 3\u{c}A3 -1\nlobby 1 3 A10 0\nlobby 1 3 A3 -1\nlobby -1 4 A3 -1\n"
    + "lobby 1 4 A3 1.5\nlobby 1 4 A3 -1"
  bottom = Int.min_value()
  with_store(() => {
    first = run_command("feed s", input: odd)
    expect first.exit_code == 1 and first.stderr == "refill-inbox: rejected 5 lines\n"
    expect first.stdout == """
      lobby 1 1 applied
      lobby 1 2 applied
      line 4 rejected: a name has a control character, an unusual space or an invisible character
      line 5 rejected: it has a form feed or a stray carriage return in it
      lobby 1 3 applied
      lobby 1 3 duplicate
      line 8 rejected: the generation must be a whole number from 0 to 2^63 - 1
      line 9 rejected: the change must be a whole number from -2^63 to 2^63 - 1
      line 10 rejected: it doesn't end with a newline, so it may have been cut short

      """

    scenarios.write_file("more", "lobby 1 4 A3 -12\nZoo 0 1 B {bottom}\nZoo 0 2 B {bottom}\n")
    expect run_command("feed s more --compact-after 0")
      == printed("lobby 1 4 applied\nZoo 0 1 applied\nZoo 0 2 applied\n")

    // Names are compared and sorted byte by byte.
    expect run_command("counts s")
      == printed("Zoo B -18446744073709551616\nlobby A10 0\nlobby A3 -5\nlobby a3 10\n")
    expect run_command("gaps s Lobby")
      == CommandResult { exit_code: 2, stderr: "refill-inbox: no report has come from Lobby\n" }
  })
}
