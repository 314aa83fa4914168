// Stores that earlier versions wrote.
import codec
import server/scenarios { CommandResult, power_loss, run_command }
import ./scenes { log_bytes, numbered, printed, read_views, with_store }

// A build without stocktakes wrote this log, in hex here. It has snapshots of lobby and café, and
// then a record with porch's only report.
const log_before_stocktakes =
  "0a0a0a0a0a0a0a0a0a0a0a0a0a0a0a0a0a0a0a0a0a0a0a0a0a0a0a0a0a0a0a0a0a0a0a0a0a0a0a0a0a0a0a0a0a"
    + "0a0a373135333038363833202332203139350a0a33353032313232323435203020c22ea1456c6f626279825052"
    + "7ae26401829e2226fca202c090f8bb020305050602829e2226fc60016442413307424231210a0a323733303733"
    + "39343938203020c22ea145636166c3a98250527ae26200829e2226fc600262414162001ffeffffffffffffff0a"
    + "0a333036373539393731332032200a0a323831323633323639322031393520c1fbbbd2a2053604e43720736db7"
    + "2bd30242413320456c6f626279030141410545706f726368010a0a363630373932323737203d3235310a"

// The last build without emptyings wrote this one. It has a snapshot of lobby's 1 A3 +10, 2 B1 +4,
// 4 A3 -1 and 5 A3 =7, and then a record of its 7 B1 -1 and 8 C1 =3, and of porch's 1 A +5.
const log_before_emptyings =
  "0a0a0a0a0a0a0a0a0a0a0a0a0a0a0a0a0a0a0a0a0a0a0a0a0a0a0a0a0a0a0a0a0a0a0a0a0a0a0a0a0a0a0a0a0a"
    + "0a31373531373535313030202332203231300a0a32373436313531393437203020c22ea1456c6f626279840000"
    + "5052b579d8f4026201829e2226fca102c090f8bb030305e06442413382d9009a55a202cc3945ddfb4a8236042b"
    + "d30101208236042bd30104823603731182aac445dd078236042bd30105e042423182d9009a55a102cc3945dd04"
    + "8236042bd301028236037311e0e00a0a323138343231333439362031200a0a3432333735373730383420323130"
    + "20c1f8c5a3053604e4376db72bd33ae301424231456c6f62627907c120732001424331456c6f62627908c1e568"
    + "0301414145706f72636801c12073050a0a383635333835373733203d3238360a"

fn with_log(hex: Str, scene: fn()) {
  with_store(() => {
    scenarios.write_file("s/inbox.0", "\n{"-".repeat(62)}\n")
    scenarios.write_file("s/inbox.1", codec.from_hex(hex) else panic("it isn't hex"))
    scene()
  })
}

fn with_store_before_stocktakes(scene: fn()) { with_log(log_before_stocktakes, scene) }
fn with_store_before_emptyings(scene: fn()) { with_log(log_before_emptyings, scene) }

// Even with `--compact-after 0`, a log has to outgrow its snapshots before it's compacted. These
// reports are from a machine that's in neither log, and are only there to make it do so.
fn padding_to_compact() -> Text { numbered(50, n => "m 1 {n} A 1\n") }

test "the padding is enough to compact either log into the other file" with scenarios {
  with_log(each(log_before_stocktakes, log_before_emptyings), () => {
    expect run_command("feed s --compact-after 0", input: padding_to_compact()).exit_code == 0
    expect log_bytes("s/inbox.0").contains("lobby")
  })
}

// From before stocktakes

test "a store that an earlier build wrote still opens" with scenarios {
  with_store_before_stocktakes(() => {
    expect run_command("counts s")
      == printed("café A 18446744073709551614\nlobby A3 6\nlobby B1 -2\nporch A 5\n")
    expect run_command("gaps s lobby")
      == printed("lobby 1 watermark 6 missing 2-3,5\nlobby 2 watermark 3 missing 2\n")
    expect run_command("feed s", input: "lobby 1 4 B1 -2\nlobby 1 5 A3 -1\nporch 1 1 A 5\n")
      == printed("lobby 1 4 duplicate\nlobby 1 5 applied\nporch 1 1 duplicate\n")
  })
}

const before_cutoff = "rejected: it's earlier than a report that an older version saved"

test "a stocktake that's earlier than an older version's report is rejected" with scenarios {
  with_store_before_stocktakes(() => {
    _ = run_command(each("feed s", "feed s --compact-after 0"), input: padding_to_compact())
    counts = run_command("counts s")
    gaps = run_command("gaps s")
    early = "lobby 2 2 A3 =1\n\nlobby 1 7 C1 =1\nporch 0 9 A =1\ncafé 0 1 A =1\nlobby 1 4 A3 =1\n"
    expect run_command("feed s", input: early) == CommandResult {
      exit_code: 1,
      stdout: "line 1 {before_cutoff}\nline 3 {before_cutoff}\nline 4 {before_cutoff}\n"
        + "café 0 1 duplicate\nlobby 1 4 duplicate\n",
      stderr: "refill-inbox: rejected 3 lines\n",
    }

    expect run_command("counts s") == counts and run_command("gaps s") == gaps
  })
}

test "a rejected stocktake leaves its number for a change" with scenarios {
  with_store_before_stocktakes(() => {
    expect run_command(
      "feed s",
      input: "lobby 2 2 A3 =1\nlobby 2 2 A3 -1\nlobby 2 2 A3 =1\n",
    ).stdout == "line 1 {before_cutoff}\nlobby 2 2 applied\nlobby 2 2 duplicate\n"
    expect run_command("counts s lobby") == printed("lobby A3 5\nlobby B1 -2\n")
  })
}

test "an older store takes a stocktake that's late, but later than all that it had" with scenarios {
  command = each("feed s", "feed s --compact-after 0")
  with_store_before_stocktakes(() => {
    _ = run_command(command, input: "lobby 2 5 A3 -1\nlobby 3 1 A3 -2\n" + padding_to_compact())
    expect run_command(command, input: "lobby 2 4 A3 =9\nlobby 1 2 A3 -4\n")
      == printed("lobby 2 4 applied\nlobby 1 2 applied\n")
    expect run_command("counts s lobby") == printed("lobby A3 6\nlobby B1 -2\n")
    expect run_command("audit s lobby")
      == printed("lobby A3 6 counted 2 4 off 7 missing 0\nlobby B1 -2 uncounted missing 3\n")
  })
}

test "an emptying is rejected wherever a stocktake would be too early" with scenarios {
  with_store_before_stocktakes(() => {
    before = read_views()
    early =
      run_command("feed s", input: "lobby 2 2 emptied\nporch 0 9 emptied\nlobby 1 4 emptied\n")
    expect early.exit_code == 1
    expect early.stdout == "line 1 {before_cutoff}\nline 2 {before_cutoff}\nlobby 1 4 duplicate\n"
    expect read_views() == before

    expect run_command("feed s", input: "lobby 2 4 emptied\nlobby 2 2 A3 -1\n")
      == printed("lobby 2 4 applied\nlobby 2 2 applied\n")
    expect run_command("audit s lobby") == printed(
      "lobby A3 0 counted 2 4 off -5 missing 0\nlobby B1 0 counted 2 4 off 2 missing 0\n"
    )
  })
}

test "whatever fails as an older store is first fed, it keeps its reports and its cutoff"
    with scenarios {
  command = each("feed s", "feed s --compact-after 0")
  input = "lobby 2 5 A3 -1\nlobby 2 4 A3 =9\n" + padding_to_compact()
  with_store_before_stocktakes(() => {
    power_loss()
    before = read_views()
    answers = simulate(() => run_command(command, input)).stdout
    expect run_command("feed s").exit_code == 0
    recovered = read_views()

    expect run_command("feed s", input: "lobby 2 2 A3 =1\nporch 0 1 A =1\n").stdout
      == "line 1 {before_cutoff}\nline 2 {before_cutoff}\n"
    expect run_command("feed s", input).exit_code == 0
    expect run_command("audit s lobby")
      == printed("lobby A3 8 counted 2 4 off 3 missing 0\nlobby B1 -2 uncounted missing 4\n")
    after = read_views()
    expect recovered == after or (answers == "" and recovered == before)
  })
}

// From before emptyings

test "a store from before emptyings opens with the same views" with scenarios {
  with_store_before_emptyings(() => {
    expect run_command("counts s") == printed("lobby A3 7\nlobby B1 3\nlobby C1 3\nporch A 5\n")
    expect run_command("gaps s")
      == printed("lobby 1 watermark 8 missing 3,6\nporch 1 watermark 1 missing none\n")
    expect run_command("audit s") == printed("""
      lobby A3 7 counted 1 5 off -2 missing 1
      lobby B1 3 uncounted missing 2
      lobby C1 3 counted 1 8 off 3 missing 0
      porch A 5 uncounted missing 0

      """)
  })
}

test "a store from before emptyings takes them in its gaps" with scenarios {
  command = each("feed s", "feed s --compact-after 0")
  input = "lobby 1 6 emptied\nlobby 1 3 emptied\n" + padding_to_compact()
  with_store_before_emptyings(() => {
    expect run_command(command, input).exit_code == 0
    expect run_command("audit s lobby") == printed("""
      lobby A3 0 counted 1 6 off -7 missing 0
      lobby B1 -1 counted 1 6 off 0 missing 0
      lobby C1 3 counted 1 8 off 3 missing 0

      """)
  })
}

test "whatever fails, an emptying reaches every slot or none, and is kept if it was acknowledged"
    with scenarios {
  command = each("feed s", "feed s --compact-after 0")
  input = "lobby 1 9 emptied\n" + padding_to_compact()
  emptied = printed("""
    lobby A3 0 counted 1 9 off -7 missing 0
    lobby B1 0 counted 1 9 off -3 missing 0
    lobby C1 0 counted 1 9 off -3 missing 0

    """)

  with_store_before_emptyings(() => {
    power_loss()
    before = run_command("audit s lobby")
    answers = simulate(() => run_command(command, input)).stdout
    seen = run_command("audit s lobby")
    expect seen == emptied or (answers == "" and seen == before)

    expect run_command("feed s").exit_code == 0
    power_loss()
    recovered = run_command("audit s lobby")
    expect recovered == emptied or (answers == "" and recovered == before)

    // Its number is used exactly if it was kept, and it still reaches a slot that's new.
    verdict = if recovered == emptied { "duplicate" } else { "applied" }
    expect run_command("feed s", input: "lobby 1 9 emptied\nlobby 1 3 D1 5\n")
      == printed("lobby 1 9 {verdict}\nlobby 1 3 applied\n")
    expect run_command("audit s lobby")
      == printed(emptied.stdout + "lobby D1 0 counted 1 9 off -5 missing 0\n")
  })
}
