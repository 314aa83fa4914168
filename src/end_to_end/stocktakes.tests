// Stocktakes and emptyings, and what the audit shows of them.
import server/scenarios { run_command }
import ./scenes { printed, with_store }

test "stocktakes set counts, and stragglers settle the audit" with scenarios {
  with_store(() => {
    first = run_command("feed s --compact-after 0", input: """
      lobby 1 1 A3 +10
      lobby 1 2 B1 +4
      lobby 1 4 A3 -1
      lobby 1 6 A3 =7
      lobby 1 8 A3 -2
      lobby 1 6 A3 =7
      lobby 1 4 A3 =99
      lobby 1 6 A3 -5
      dock 1 1 C2 +8
      dock 1 3 C2 -1
      dock 2 1 C2 -2
      dock 2 3 C2 -1

      """)
    expect first.exit_code == 0 and first.stdout == """
      lobby 1 1 applied
      lobby 1 2 applied
      lobby 1 4 applied
      lobby 1 6 applied
      lobby 1 8 applied
      lobby 1 6 duplicate
      lobby 1 4 duplicate
      lobby 1 6 duplicate
      dock 1 1 applied
      dock 1 3 applied
      dock 2 1 applied
      dock 2 3 applied

      """

    expect run_command("audit s") == printed("""
      dock C2 4 uncounted missing 2
      lobby A3 5 counted 1 6 off -2 missing 1
      lobby B1 4 uncounted missing 3

      """)

    second = run_command("feed s", input: """
      lobby 1 5 A3 -1
      lobby 1 3 A3 =9
      lobby 1 7 A3 =-1
      lobby 1 7 A3 =
      lobby 1 7 A3 =9223372036854775808
      lobby 1 7 D4 =0
      dock 1 2 C2 =6
      dock 1 4 C2 -1

      """)
    expect second.exit_code == 1 and second.stdout == """
      lobby 1 5 applied
      lobby 1 3 applied
      line 3 rejected: a stocktake must be = and a whole number from 0 to 2^63 - 1
      line 4 rejected: a stocktake must be = and a whole number from 0 to 2^63 - 1
      line 5 rejected: a stocktake must be = and a whole number from 0 to 2^63 - 1
      lobby 1 7 applied
      dock 1 2 applied
      dock 1 4 applied

      """

    expect run_command("counts s") == printed("""
      dock C2 1
      lobby A3 5
      lobby B1 4
      lobby D4 0

      """)

    expect run_command("audit s") == printed("""
      dock C2 1 counted 1 2 off -2 missing 1
      lobby A3 5 counted 1 6 off 0 missing 0
      lobby B1 4 uncounted missing 0
      lobby D4 0 counted 1 7 off 0 missing 0

      """)

    expect run_command("gaps s") == printed("""
      dock 1 watermark 4 missing none
      dock 2 watermark 3 missing 2
      lobby 1 watermark 8 missing none

      """)
  })
}

test "generations are ordered as numbers, and `missing` can pass 64 bits" with scenarios {
  with_store(() => {
    fed = run_command("feed s", input: """
      hall 10 1 A1 =3
      hall 9 50 A1 =1
      hall 11 9223372036854775807 A1 -4
      hall 12 9223372036854775807 A2 +1
      hall 0 1 A1 +20

      """)
    expect fed.exit_code == 0 and fed.stdout == """
      hall 10 1 applied
      hall 9 50 applied
      hall 11 9223372036854775807 applied
      hall 12 9223372036854775807 applied
      hall 0 1 applied

      """

    expect run_command("audit s hall") == printed("""
      hall A1 -1 counted 10 1 off 2 missing 18446744073709551612
      hall A2 1 uncounted missing 18446744073709551661

      """)
  })
}

test "the largest stocktakes are kept and printed whole" with scenarios {
  top = Int.max_value()
  reports = "m 1 1 A {Int.min_value()}\nm 1 2 A ={top}\nm 1 3 A {top}\n"
  with_store(() => {
    expect run_command(each("feed s", "feed s --compact-after 0"), input: reports).exit_code == 0
    expect run_command("audit s")
      == printed("m A 18446744073709551614 counted 1 2 off 18446744073709551615 missing 0\n")
  })
}

test "an emptying takes stock of a whole machine, even if it comes late" with scenarios {
  with_store(() => {
    first = run_command("feed s --compact-after 0", input: """
      lobby 1 1 A3 +10
      lobby 1 2 B1 +4
      lobby 1 4 A3 -1
      dock 1 1 A3 +8
      dock 1 2 C2 =6
      dock 1 4 A3 +5
      dock 2 1 C2 =3
      dock 2 3 D4 +2
      lobby 1 5 emptied
      lobby 1 6 B1 +6
      lobby 1 5 emptied

      """)
    expect first.exit_code == 0 and first.stdout == """
      lobby 1 1 applied
      lobby 1 2 applied
      lobby 1 4 applied
      dock 1 1 applied
      dock 1 2 applied
      dock 1 4 applied
      dock 2 1 applied
      dock 2 3 applied
      lobby 1 5 applied
      lobby 1 6 applied
      lobby 1 5 duplicate

      """

    expect run_command("audit s") == printed("""
      dock A3 13 uncounted missing 2
      dock C2 3 counted 2 1 off -3 missing 1
      dock D4 2 uncounted missing 2
      lobby A3 0 counted 1 5 off -9 missing 0
      lobby B1 6 counted 1 5 off -4 missing 0

      """)

    second = run_command("feed s", input: """
      lobby 1 3 A3 -2
      lobby 1 6 emptied
      lobby 1 5 A3 +7
      dock 1 3 Emptied
      dock 1 3 A3
      dock 1 0 emptied
      dock 1 3 emptied
      hall 4 3 emptied
      yard 1 1 A1 +2
      yard 1 2 emptied +3

      """)
    expect second.exit_code == 1 and second.stdout == """
      lobby 1 3 applied
      lobby 1 6 duplicate
      lobby 1 5 duplicate
      line 4 rejected: expected MACHINE GENERATION SEQUENCE SLOT CHANGE
      line 5 rejected: expected MACHINE GENERATION SEQUENCE SLOT CHANGE
      line 6 rejected: the sequence number must be a whole number from 1 to 2^63 - 1
      dock 1 3 applied
      hall 4 3 applied
      yard 1 1 applied
      yard 1 2 applied

      """

    expect run_command("counts s") == printed("""
      dock A3 5
      dock C2 3
      dock D4 2
      lobby A3 0
      lobby B1 6
      yard A1 2
      yard emptied 3

      """)

    expect run_command("audit s") == printed("""
      dock A3 5 counted 1 3 off -8 missing 1
      dock C2 3 counted 2 1 off 3 missing 1
      dock D4 2 counted 1 3 off 0 missing 1
      lobby A3 0 counted 1 5 off -7 missing 0
      lobby B1 6 counted 1 5 off -4 missing 0
      yard A1 2 uncounted missing 0
      yard emptied 3 uncounted missing 0

      """)

    expect run_command("gaps s") == printed("""
      dock 1 watermark 4 missing none
      dock 2 watermark 3 missing 2
      hall 4 watermark 3 missing 1-2
      lobby 1 watermark 6 missing none
      yard 1 watermark 2 missing none

      """)

    expect run_command("counts s hall") == printed("")
  })
}

test "an emptying lists no slot, but reaches one whose report comes after it" with scenarios {
  command = each("feed s", "feed s --compact-after 0")
  with_store(() => {
    expect run_command(command, input: "m 1 2 emptied\n") == printed("m 1 2 applied\n")
    expect run_command("gaps s m") == printed("m 1 watermark 2 missing 1\n")
    expect run_command("counts s m") == printed("") and run_command("audit s m") == printed("")

    _ = run_command(command, input: "m 1 1 A 5\nm 1 3 B 2\n")
    expect run_command("audit s")
      == printed("m A 0 counted 1 2 off -5 missing 0\nm B 2 counted 1 2 off 0 missing 0\n")
  })
}

test "an emptying outranks all of an earlier generation, whatever its numbers" with scenarios {
  input = "hall 2 2 emptied\nhall 1 3 emptied\nhall 1 1 A +9\nhall 1 5 A +4\nhall 2 4 B +6\n"
  with_store(() => {
    expect run_command("feed s", input) == printed("""
      hall 2 2 applied
      hall 1 3 applied
      hall 1 1 applied
      hall 1 5 applied
      hall 2 4 applied

      """)

    expect run_command("audit s")
      == printed("hall A 0 counted 2 2 off -4 missing 1\nhall B 6 counted 2 2 off 0 missing 1\n")
  })
}
