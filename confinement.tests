import ./tests/helpers { failed_send }

// Lines that take a node from zero to bus-off.
fn silence(name: Str) -> Text { "frame {name} 1 errors {name}\n".repeat(32) }

fn steps(replayed: Timeline) -> List<Text> {
  replayed.changes.map(change => "{change.line} {change.node} {change.to.title}")
}

fn counters(replayed: Timeline, name: Str) -> (Int, Int)? {
  found = try replayed.nodes.get(name)
  (found.transmit_errors, found.receive_errors)
}

test "an empty trace has no nodes and no changes" {
  replayed = replay_text(each("", "\n# nothing happened\r\n", "recessive 5000\ndominant 1"))
  expect replayed.changes.is_empty() and replayed.nodes.is_empty()
}

test "a change has the frame that caused it, and the counters that it left" {
  text = "frame dash 1 errors brake\n".repeat(3) + "frame brake 2 errors brake\n".repeat(15)
  replayed = replay_text(text + "# The last straw:\nframe brake 3 errors brake dash")
  frame = Frame { sender: "brake", content: "3", errors_at: Set.of(["brake", "dash"]) }
  expect replayed.changes == [
    Change {
      line: 20,
      node: "brake",
      from: :error_active,
      to: :error_passive,
      transmit_errors: 128,
      receive_errors: 3,
      cause: :frame(Frozen.of(frame)),
    },
  ]
}

test "a node goes passive, then bus-off, and recovers at its 1,408th bit" {
  replayed = replay_text(silence("brake") + "recessive 1400\nrecessive 7\nrecessive 50")
  expect steps(replayed) == ["16 brake error-passive", "32 brake bus-off", "35 brake error-active"]
  expect replayed.changes[2].cause == :recovery(1)
  expect counters(replayed, "brake") == (0, 0)
}

test "a listener goes passive, and one good frame makes it active again" {
  replayed = replay_text("frame engine 1 errors dash\n".repeat(128) + "frame engine 2")
  expect steps(replayed) == ["128 dash error-passive", "129 dash error-active"]
  expect counters(replayed, "dash") == (0, 127) and counters(replayed, "engine") == (0, 0)
}

test "a node stays passive until both of its counters are down to 127" {
  replayed = replay_text(
    "frame engine 1 errors brake\n".repeat(128)
      + failed_send.repeat(16)
      + "frame engine 1\nframe brake 120#0A\n"
  )

  expect replayed.changes.size == 2
  expect "{replayed}".lines()[..2] == [
    "line 128: brake error-active -> error-passive (tx 0, rx 128) on frame 1 from engine, "
      + "with errors at brake",
    "line 146: brake error-passive -> error-active (tx 127, rx 127) on frame 120#0A from brake",
  ]
}

test "receive errors never take a node off the bus" {
  replayed = replay_text("frame engine 1 errors dash\n".repeat(1000))
  expect steps(replayed) == ["128 dash error-passive"] and counters(replayed, "dash") == (0, 1000)
}

test "a dominant bit or a frame breaks a run" {
  gap = each("dominant 1", "dominant 6", "dominant {1 << 56}", "frame engine 1")
  replayed = replay_text(silence("brake") + "recessive 1407\n{gap}\nrecessive 20")
  expect replayed.changes[2].cause == :recovery(11)
}

test "a stretch of no dominant bits breaks nothing" {
  replayed = replay_text(silence("brake") + "recessive 1407\ndominant 0\nrecessive 20")
  expect replayed.changes[2].cause == :recovery(1)
}

test "nodes that recover in one stretch are listed in the order that they came back" {
  text = "frame brake 1\n" + silence("dash") + "recessive 22\n" + silence("brake")
  recoveries = replay_text(text + "recessive 9000").changes[4..]
  expect recoveries.map(change => change.node) == ["dash", "brake"]
  expect recoveries.map(change => change.cause) == [:recovery(1386), :recovery(1408)]
}

test "an idle bus brings a node back, however long it's idle" {
  bits = each(1408, 100_001, 1 << 32, 1 << 56)
  replayed = replay_text(silence("brake") + "recessive {bits}")
  expect steps(replayed).last() == "33 brake error-active"
  expect replayed.changes[2].cause == :recovery(1408)
}

test "changes at the same moment are in the order that the trace first named their nodes" {
  errors = "frame engine 2 errors brake dash wiper\n".repeat(128)
  passive = replay_text("frame dash 1 errors wiper dash\nframe engine 1\n" + errors)
  expect passive.changes.map(change => change.node) == ["dash", "wiper", "brake"]

  text = "frame dash 1\n" + silence("wiper") + silence("brake") + silence("dash")
  recoveries = replay_text(text + "recessive 1408").changes[6..]
  expect recoveries.map(change => change.node) == ["dash", "wiper", "brake"]
}

test "every node in a long list of errors is counted" {
  names = List.filled_by(1000, i => "ecu{i}")
  replayed = replay_text("frame engine 1 errors {names.join(" ")}")
  expect replayed.nodes.size == 1001 and names.all(name => counters(replayed, name) == (0, 1))
}

test "a name with other capitals is another node" {
  replayed = replay_text(failed_send + "frame brake 120#0A errors Brake\n")
  expect replayed.nodes.keys() == ["brake", "Brake"]
  expect counters(replayed, "brake") == (7, 0) and counters(replayed, "Brake") == (0, 1)
}

test "a space before a frame's # makes a comment of its errors" {
  replayed = replay_text(failed_send + "frame brake 120 #0A errors brake\n")
  expect replayed.nodes.keys() == ["brake"] and counters(replayed, "brake") == (7, 0)
}

test "a count of bits may have leading zeros, but no sign" {
  brake = replay_text(silence("brake") + "recessive 001407\n").nodes["brake"]
  expect brake.state() == :bus_off and brake.recessive_runs == 127 and brake.bits_to_recover() == 1
  expect replay_text("recessive +11\n") fails BadLine(bad)
    and "{bad}" == `line 1: "+11" isn't a number of bits from 0 to 2^56`
}

test "a bad line is reported by its number" {
  expect replay_text("frame a 1\n\nframe a\nnonsense") fails BadLine {
    line: 3,
    mistake: :incomplete,
  }
}

test "a frame with no content isn't a good send" {
  text = each("frame brake errors", "frame brake errors brake", "frame brake errors errors brake")
  _ = replay_text(text) catch bad {
    expect "{bad}" == "line 1: didn't expect errors"
    return
  }

  panic("the text was replayed")
}

test "only a frame's whole content is kept from being errors" {
  replayed = replay_text(each("frame brake errors#1", "frame brake Errors"))
  expect replayed.nodes.size == 1 and counters(replayed, "brake") == (0, 0)
  expect counters(replay_text("frame errors 1 errors errors"), "errors") == (8, 0)
}

test "a bus-off node that takes part in a frame is a conflict, and its counters stay" {
  frames = "frame brake 1 errors brake dash\nframe engine 2\nframe engine 3 errors brake dash"
  replayed = replay_text(silence("brake") + frames)
  expect replayed.conflicts == [33, 35].map(line => Conflict { line, node: "brake" })
  expect counters(replayed, "brake") == (256, 0) and counters(replayed, "dash") == (0, 1)
}

test "a frame's conflicts are in the order that its line names them" {
  text = silence("brake") + silence("dash") + silence("door")
  replayed = replay_text(text + "frame door 2 errors dash brake door\n")
  expect replayed.conflicts == ["door", "dash", "brake"].map(node => Conflict { line: 97, node })
  expect replayed.outages.map(outage => (outage.node, outage.away.frames, outage.away.conflicts))
    == [("brake", 65, 1), ("dash", 33, 1), ("door", 1, 1)]
}

test "neither the frame that silences a node nor one after its recovery is a conflict" {
  expect replay_text(silence("brake") + "recessive 1408\nframe brake 1").conflicts.is_empty()
}
