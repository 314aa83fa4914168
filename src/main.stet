import cli
import error
import io
import system
import ./feed
import ./input
import ./machine { Machine }
import ./store
import ./views

// Applies vending machines' refill and sale reports to stock counts, each exactly once.
type Command =
  // apply lines of MACHINE GENERATION SEQUENCE SLOT CHANGE, where a CHANGE of =N is a stocktake,
  // or of MACHINE GENERATION SEQUENCE emptied
  | feed(store: cli.File, file: cli.File?, FeedOptions)
  // print each slot's stock
  | counts(store: cli.File, machine: Text?)
  // print each generation's watermark, and the numbers that are missing below it
  | gaps(store: cli.File, machine: Text?)
  // print each slot's stock, its latest stocktake, and how many reports are missing since then
  | audit(store: cli.File, machine: Text?)

data FeedOptions {
  // let the log grow by at least this much before compacting it
  compact_after: Size = store.default_compact_after,
}

Command is cli.Cli
FeedOptions is cli.Cli { compact_after as "--compact-after BYTES" }

// Nothing else changes a store's files, so no new command can go round the claims on these.
claim never uses files except [
  files.read,
  store.open,
  store.Store.receive,
  store.Store.compact_if_due,
  store.Store.finish,
]

const some_lines_rejected: u8 = 1
const could_not_finish: u8 = 2

fn complain(exit_code: u8, message: Str) -> u8 {
  io.report(exit_code, "refill-inbox: {system.unquoted_line(message)}")
}

fn feed_store(folder: Path, file: Path?, options: FeedOptions) -> u8 {
  claim if succeeds { feed.run returned _ }
  claim if succeeds {
    result == if feed.is_any_line_rejected() { 1 } else { 0 }
  }

  source = input.open(file)  // This comes first, so that a mistyped name creates no store.
  var target = store.open(folder, options.compact_after)
  rejected = feed.run(edit target, source)
  if rejected == 0 { return 0 }
  complain(some_lines_rejected, "rejected {rejected.with_noun("line", "lines")}")
}

// Prints a view of every machine, or of just the one that's named.
fn show(folder: Path, only: Text?, view: fn(Str, Machine) -> Text) -> u8 {
  claim never uses files except [files.read]

  machines = store.load(folder).machines
  names: List<Text> = if only is some(name) { [name] } else { machines.keys().sorted() }
  io.with_stdout(
    add => for name in names {
      machine = machines.get(name) else fail error.other("no report has come from {name}")
      add(view(name, machine))
    }
  )

  0
}

fn run(command: Command) -> u8 {
  // Every change to a file needs an open store.
  claim before store.open(_, _) { command is :feed(_, _, _) }

  match command {
    :feed(folder, file, options) => feed_store(folder.path(), file?.path(), options)
    :counts(folder, machine) => show(folder.path(), machine, views.counts)
    :gaps(folder, machine) => show(folder.path(), machine, views.gaps)
    :audit(folder, machine) => show(folder.path(), machine, views.audit)
  }
}

pub fn main() -> u8 {
  claim every run(_) returned exit_code { result == exit_code }
  claim if run failed _ { result == 2 }

  command = cli.read<Command>("refill-inbox") catch e { return cli.report(e) }
  run(command) catch failure {
    match failure {
      io.Error(e) => complain(could_not_finish, "{e}")
      error.Error(e) => complain(could_not_finish, e.operator_message())
    }
  }
}
