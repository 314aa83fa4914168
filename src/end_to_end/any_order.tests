// Generated reports, in any order and any pieces, compared with the model and with each other.
import random
import server/scenarios { run_command, start_command }
import ../model
import ../samples { Sample }
import ./scenes { model_views, printed, read_views, with_store }

test "every command agrees with a simple model" (runs: [List<Sample>; 3], compacts: Bool)
    with scenarios {
  command = if compacts { "feed s --compact-after 0" } else { "feed s" }
  with_store(() => {
    var accepted = List<Sample>()
    for samples in runs {
      answers = model.feed(edit accepted, samples)
      expect run_command(command, input: model.input(samples)) == printed(answers)
      expect read_views() == model_views(accepted)
    }
  })
}

test "the same reports give the same views in any order, however often they come" (
  samples: List<Sample>,
  seed: u32,
) with scenarios {
  var sent = List<Sample>(), rng = random.new(seed)
  _ = model.feed(edit sent, samples)
  var arrived = sent + sent
  rng.shuffle(edit arrived)
  with_store(() => {
    _ = run_command("feed s", input: model.input(sent))
    _ = run_command("feed t")
    for batch in arrived.chunks(arrived.size / 4 + 1) {
      _ = run_command("feed t --compact-after 0", input: model.input(batch))
    }

    for view in ["counts", "gaps", "audit"] {
      expect run_command("{view} t") == run_command("{view} s")
    }
  })
}

type PieceSize = Int where 1 <= it <= 40

test "however the input is cut into pieces, a feed agrees with the model" (
  lines: List<model.Line>,
  piece_size: PieceSize,
) with scenarios {
  with_store(() => {
    feeder = start_command("feed s")
    input = lines.map(line => line.text()).join("")
    for piece in input.bytes.chunks(piece_size) {
      feeder.type_bytes(piece)
      scenarios.wait(10ms)
    }

    feeder.close_input()
    var accepted = List<Sample>()
    expect feeder.wait_for_exit(1s) == if lines.any(line => line is :malformed(_)) { 1 } else { 0 }
    expect feeder.stdout() == model.feed_lines(edit accepted, lines)
    expect read_views() == model_views(accepted)
  })
}
