// An input file that changes while a feed is reading it.
import server/scenarios { run_command, set_disk_fault, start_command }
import ./scenes { numbered, with_store }

test "an input file that shrinks as it's read isn't taken to have ended" with scenarios {
  with_store(() => {
    scenarios.write_file("long", "m 1 1 A 1\n".repeat(20_000))
    set_disk_fault(:slow(1s))
    feeder = start_command("feed s long")
    scenarios.wait(500ms)
    scenarios.write_file("long", "m 1 1 A 1\n")
    expect feeder.wait_for_exit(1m) == 2
    expect feeder.stderr() == "refill-inbox: the input changed while it was being read\n"
  })
}

type Percent = Int where 0 <= it <= 100
type Syncs = Int where 0 <= it <= 5

// Writes another machine's lines into a file, from a point in it, and may cut off what follows.
data Overwrite { from: Percent, size: u16, cuts: Bool }

fn Overwrite.applied_to(self, contents: [u8]) -> List<u8> {
  start = contents.size * @from / 100
  other = numbered(Int(@size) / 16 + 1, n => "dock 7 {n} B1 +20\n")
  end = if @cuts { contents.size } else { min(start + @size, contents.size) }
  concat([contents[..start], other.bytes[..Int(@size)], contents[end..]])
}

test "whatever is written over its input, a feed applies only the lines that it began with" (
  overwrite: Overwrite,
  syncs_before: Syncs,
) with scenarios {
  original = numbered(1200, n => "lobby 1 {n} A3 -1\n")  // This takes three reads.
  changed = overwrite.applied_to(original)
  with_store(() => {
    scenarios.write_file("long", original)
    set_disk_fault(:slow(1s))
    feeder = start_command("feed s long")
    scenarios.wait(1s * syncs_before + 500ms)
    scenarios.write_file("long", changed)
    exit_code = feeder.wait_for_exit(1m)

    applied = feeder.stdout().count("\n")
    expect run_command("counts s").stdout == if applied == 0 { "" } else { "lobby A3 -{applied}\n" }
    expect feeder.stdout() == numbered(applied, n => "lobby 1 {n} applied\n")
    if applied == 1200 {
      expect exit_code == 0
    } else {
      expect exit_code == 2 and feeder.stderr().contains("the input changed")
      expect not changed.starts_with(original)
    }
  })
}
