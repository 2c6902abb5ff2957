// A recording that was cut off, or never began, mustn't pass for a whole trace.
import confinement { BadLine }
import system { FakeDisk }
import ./helpers { Ending, Line, failed_send, folder_reports, timeline_for, written }

with Fs, Disk, FileInfo, FileControl = FakeDisk.new()

// Returns the problem as it prints, or none if the file is replayed.
fn refusal_of(contents: [u8]) -> Text? {
  _ = timeline_for(contents) catch problem { return "{problem}" }
  none
}

fn cut_off_at(line: Size) -> Text {
  "line {line}: it has no line ending, so the trace may have been cut off"
}

test "a failed frame that's cut short doesn't pass for a good one" {
  whole = timeline_for(failed_send.repeat(17))
  expect whole.changes.map(change => (change.line, change.to)) == [(16, :error_passive)]
  expect whole.nodes["brake"].transmit_errors == 136

  expect refusal_of(failed_send.repeat(16) + "frame brake 120#0A") == cut_off_at(17)
}

test "an unfinished line is cut off, whatever it has in it" {
  last: [u8] = each(
    "frame brake 120#0A errors bra".bytes,
    "frame brake 120#0A err".bytes,
    "recessive 14".bytes,
    "# end".bytes,
    " ".bytes,
    "recessive 11\r".bytes,
    "# ö".bytes[..3],
  )

  expect timeline_for(concat([failed_send.repeat(31), last])) fails :cut_off(32)
}

test "a bad line before an unfinished one is the one that's reported" {
  contents = failed_send + "fame brake 1\nframe dash"
  expect timeline_for(contents) fails :malformed(BadLine {
    line: 2,
    mistake: :unknown_event("fame"),
  })
}

test "an unfinished line that's over the limit is too long" {
  contents = failed_send + "x".repeat(100)
  expect timeline_for(contents, 40) fails :malformed(BadLine { line: 2, mistake: :too_long(40) })
}

test "a text needs no last line ending" {
  expect confinement.replay_text("frame brake 1 errors brake").nodes["brake"].transmit_errors == 8
}

test "a file that recorded nothing doesn't pass for a bus with no trouble" {
  expect refusal_of(each("", "# bench run 4\n\n")) == "it has no events"
}

test "a header that's unfinished is cut off, though the file has no events either" {
  expect timeline_for("# bench run 4") fails :cut_off(1)
}

test "a stretch of no bits is an event" {
  timeline = timeline_for("recessive 0\r\n")
  expect timeline.nodes.is_empty() and timeline.changes.is_empty()
}

test "a file that's cut off or empty doesn't hide the trace beside it" {
  Fs.write_file("a", concat([failed_send.repeat(16), "frame brake 120#0A"]))
  Fs.write_file("b", "")
  Fs.write_file("c", failed_send.repeat(32))
  reports = folder_reports()
  expect reports.map(report => report.name) == ["a", "b", "c"]
  expect reports[0].verdict == :failed(:cut_off(17))
  expect reports[1].verdict == :failed(:no_events)
  expect reports[2].verdict is :replayed(timeline)
    and timeline.changes.map(change => (change.line, change.node, change.to))
      == [(16, "brake", :error_passive), (32, "brake", :bus_off)]
}

type Lines = List<(Line, Ending)> where it.size <= 8

// Cuts a good trace after this many bytes, and expects its whole lines or else a refusal.
fn expect_cut_is_safe(trace: Str, size: Size) {
  kept = trace.bytes[..size]
  if not kept.is_empty() and not kept.ends_with("\n") {
    expect refusal_of(kept) == cut_off_at(kept.count(byte => byte == '\n') + 1)
  } else if ["frame", "recessive", "dominant"].any(keyword => kept.contains(keyword)) {
    expect timeline_for(kept) == confinement.replay_text(trace[..size])
  } else {
    expect timeline_for(kept) fails :no_events
  }
}

test "wherever a good trace is cut, no part of a line counts as an event" (
  has_byte_order_mark: Bool,
  lines: Lines,
) {
  var trace: Text = if has_byte_order_mark { "\u{feff}" } else { "" }
  for (line, ending) in lines { trace.add(written(line, ending)) }
  for size in 0..=trace.size { expect_cut_is_safe(trace, size) }
}

test "a cut is seen where one piece of a long file ends and the next begins" {
  // Each line has 1,024 bytes, and the blank one moves them all along by one.
  trace = each("", "\n") + "frame brake 1 errors brake #{"x".repeat(995)}\n".repeat(1025)
  for power in 12..=20 {
    for size in (1 << power) - 1..=(1 << power) + 1 { expect_cut_is_safe(trace, size) }
  }
}

// Lines that record nothing, and events that leave no more mark on a timeline than those do.
const idle_lines: List<Text> = ["", "\n", "\r\n", " \t\u{a0}\n", "# frame brake 1\n"]
const slight_events: List<Text> = ["recessive 0\r\n", "dominant 0\n", "recessive 11 # idle\n"]

test "a file gets a timeline exactly when it has an event, wherever that is" {
  event = each(["", failed_send] + slight_events)
  text = each("", "\u{feff}\n") + each(idle_lines) + event + each(idle_lines) + each(idle_lines)
  if event.is_empty() {
    expect refusal_of(text) == "it has no events"
  } else {
    expect timeline_for(text) == confinement.replay_text(text)
  }
}
