// A store that holds less than a new one does, because it was cut short or never fully created.
import server/scenarios { power_loss, run_command }
import ./scenes {
  Past, back_up, log_bytes, log_paths, printed, view_commands, with_no_store, with_past, with_store,
}

const started_anew = "a new empty store was created"

test "a ruined copy isn't shown as an empty store, and a feed says that it starts anew"
    with scenarios {
  left = each("", "\n")
  with_store(() => {
    for path in log_paths { scenarios.write_file(path, left) }
    for view in view_commands {
      refused = run_command(view)
      expect refused.exit_code == 2 and refused.stdout == ""
    }

    fed = run_command("feed s")
    expect fed.exit_code == 0 and fed.stdout == "" and fed.stderr.contains(started_anew)
    for command in view_commands + ["feed s"] { expect run_command(command) == printed("") }
  })
}

test "an empty store that a second feed finished creating survives a power cut" with scenarios {
  with_no_store(() => {
    _ = simulate(() => run_command("feed s"))
    expect run_command("feed s").exit_code == 0
    power_loss()
    expect run_command("counts s") == printed("")
  })
}

type CutSize = Int where 0 <= it <= 80

test "however its files are cut, a store only looks empty if all of a new one is left" (
  sizes: [CutSize; 2],
  past: Past,
) with scenarios {
  with_past(past, () => {
    _ = run_command("feed t")
    var is_whole = true
    for at, log in back_up() {
      left = log.first_items(sizes[at])
      scenarios.write_file(log_paths[at], left)
      if not left.starts_with(log_bytes("t/inbox.{at}")) { is_whole = false }
    }

    counts = run_command("counts s")
    if counts == printed("") { expect is_whole }

    // A feed only goes on from what the views refuse by saying so.
    fed = run_command("feed s")
    expect fed.stderr.contains(started_anew) == (counts.exit_code == 2 and fed.exit_code == 0)
    expect run_command("counts s").exit_code == fed.exit_code
  })
}
