// What the end-to-end tests share. They run the real main on a simulated computer.
import server/scenarios { CommandResult, run_command, set_disk_fault, start_command }
import ../main
import ../model
import ../samples { Sample }

// Runs a test's commands on a computer that has no files.
pub fn with_no_store(scene: fn()) { scenarios.run(main.main, autostart: false, scene) }

// Runs a test's commands on a computer that has an empty store in the folder s, and one report
// in the file `in`.
pub fn with_store(scene: fn()) {
  scenarios.run(main.main, autostart: false, files: [("in", "m 1 1 A 10\n")], () => {
    expect run_command("feed s").exit_code == 0
    scene()
  })
}

pub fn printed(stdout: Str) -> CommandResult { CommandResult { stdout } }

pub const view_commands: List<Text> = ["counts s", "gaps s", "audit s"]

pub fn read_views() -> List<CommandResult> { view_commands.map(view => run_command(view)) }

// What `read_views` should return for a store that has accepted these reports.
pub fn model_views(accepted: [Sample]) -> List<CommandResult> {
  [printed(model.counts(accepted)), printed(model.gaps(accepted)), printed(model.audit(accepted))]
}

// Joins the lines for the numbers from 1 to `count`.
pub fn numbered(count: Size, line: fn(Int) -> Text) -> Text {
  List.filled_by(count, i => line(i + 1)).join("")
}

// Returns 50 reports, which take about 500 bytes of the log. Each turn's follow on from the last's.
pub fn reports_of_turn(turn: Int) -> Text { numbered(50, n => "m 1 {turn * 50 + n} A 1\n") }

pub const log_paths: List<Text> = ["s/inbox.0", "s/inbox.1"]

pub fn log_bytes(path: Str) -> List<u8> {
  scenarios.read_file_bytes(path) else panic("there's no log")
}

pub fn back_up() -> List<List<u8>> { log_paths.map(path => log_bytes(path)) }

pub fn restore(backup: [List<u8>]) {
  for at, path in log_paths { scenarios.write_file(path, backup[at]) }
}

// Kills a feed after it has written these reports, and before their sync ends.
pub fn kill_during_sync(command: Str, reports: Str) {
  feeder = start_command(command)
  scenarios.wait(1s)
  set_disk_fault(:slow(1m))
  feeder.type_text(reports)
  scenarios.wait(1s)
  feeder.signal(:kill)
  set_disk_fault(:ok)
  expect feeder.stdout() == ""
}

// How a store came to hold the report that's in the file `in`.
pub type Past = fed | compacted | crashed

pub fn with_past(past: Past, scene: fn()) {
  with_store(() => {
    match past {
      :fed => expect run_command("feed s in").exit_code == 0
      :compacted => expect run_command("feed s in --compact-after 0").exit_code == 0
      :crashed => kill_during_sync("feed s", "m 1 1 A 10\n")
    }

    scene()
  })
}
