import ./inbox { Inbox }
import ./samples { report }

test "an older snapshot's latest report is the watermark of its highest generation" {
  var inbox = Inbox.new()
  _ = inbox.apply_all([report("m 1 9 A 1"), report("m 3 2 A 1"), report("m 2 5 A 1")])
  expect last_seen(inbox.machines["m"].trackers) == Position { generation: 3, sequence: 2 }
}
