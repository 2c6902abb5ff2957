// A recorder that loses power, and then carries on in the same file, can run two lines together.
import confinement { BadLine }
import system { FakeDisk }
import ./helpers { Line, failed_send, report_for, timeline_before, timeline_for, written }

with Fs, Disk, FileInfo, FileControl = FakeDisk.new()

test "a failed send that ran into the next line doesn't pass for a good one" {
  report = report_for(failed_send.repeat(31) + "frame brake 120#0A errors brakerecessive 11\n")
  expect report.verdict is :failed(problem)
    and "{problem}"
      == "line 32: brakerecessive isn't a node's name, so two lines may have run together"
  expect "{timeline_before(32, report)}".lines() == [
    "line 16: brake error-active -> error-passive (tx 128, rx 0) on frame 120#0A from brake, "
      + "with errors at brake",
    "at the end: brake is error-passive (tx 248, rx 0)",
  ]
}

test "wherever a failed send is cut, it's refused if the recorder carries on after it" {
  joined = failed_send[..each(1..=31)] + each("recessive 11\n", "dominant 6\n", failed_send)
  report = report_for(failed_send.repeat(31) + joined)
  expect report.verdict is :failed(:malformed(BadLine { line: 32, .. }))
  expect timeline_before(32, report).nodes["brake"].transmit_errors == 248
}

test "wherever an event's words are cut, a stretch that's written straight after them is refused" (
  line: Line,
  bits: Size,
) {
  if line is :comment | :blank { return }
  words = written(line, :lf).trim_end()
  for size in 1..=words.size {
    for keyword in ["recessive", "dominant"] {
      joined = concat([failed_send, words.bytes[..size], "{keyword} {bits}\n"])
      expect timeline_for(joined) fails :malformed(BadLine { line: 2, .. })
    }
  }
}

test "a text's lines can run together too" {
  (text, name) = each(
    ("frame recessive 11", "recessive"),
    ("frame brake 1 errors dash bdominant 6", "bdominant"),
  )

  expect confinement.replay_text(text) fails BadLine { line: 1, mistake: :run_together(name) }
}

test "a keyword is fine in a frame's content, in a comment, and before the end of a name" {
  replayed =
    confinement.replay_text("frame subframe recessive errors Dominant dominant-2 # recessive")
  expect replayed.nodes.map((name, node) => (name, node.transmit_errors, node.receive_errors))
    == [("subframe", 0, 0), ("Dominant", 0, 1), ("dominant-2", 0, 1)]
}

test "a name is refused just if it is, or ends with, recessive or dominant" {
  word = each("recessive", "dominant", "Recessive", "DOMINANT", "ecessive", "dominan", "frame")
  suffix = each("", "-2", "s")
  name = each("", "b", "dominant.") + word + suffix
  line = each("frame {name} 1", "frame a 1 errors {name} 11", "frame a 1 errors a {name}")
  if word is "recessive" | "dominant" and suffix.is_empty() {
    expect confinement.replay_text(line) fails BadLine { line: 1, mistake: :run_together(name) }
  } else {
    expect confinement.replay_text(line) succeeds
  }
}

test "a name with a character that isn't allowed is refused for that, however it ends" {
  expect confinement.replay_text("frame a,recessive 1") fails BadLine {
    line: 1,
    mistake: :bad_name("a,recessive"),
  }
}
