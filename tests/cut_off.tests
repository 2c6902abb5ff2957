// A file whose last line has no line ending may have been cut off, so it mustn't pass for a whole
// trace.
import confinement { BadLine }
import system { FakeDisk }
import ./helpers {
  Ending, Line, failed_send, file_timeline, folder_reports, refusal_of, report_for, timeline_before,
  timeline_for, written,
}

with Fs, Disk, FileInfo, FileControl = FakeDisk.new()

fn cut_off_at(line: Size) -> Text {
  "line {line}: it has no line ending, so the trace may have been cut off"
}

test "a failed frame that's cut short doesn't pass for a good one" {
  whole = timeline_for(failed_send.repeat(17))
  expect whole.changes.map(change => (change.line, change.to)) == [(16, :error_passive)]
  expect whole.nodes["brake"].transmit_errors == 136

  expect refusal_of(failed_send.repeat(16) + "frame brake 120#0A") == cut_off_at(17)
}

test "a file that's cut off has the timeline of its whole lines" {
  report = report_for(failed_send.repeat(16) + "frame brake 120#0A")
  expect report.verdict == :failed(:cut_off(17))
  expect "{timeline_before(17, report)}".lines() == [
    "line 16: brake error-active -> error-passive (tx 128, rx 0) on frame 120#0A from brake, "
      + "with errors at brake",
    "at the end: brake is error-passive (tx 128, rx 0)",
  ]
}

test "an unfinished line doesn't take a node off the bus" {
  report = report_for(failed_send.repeat(32).trim_end())
  expect report.verdict == :failed(:cut_off(32))
  expect timeline_before(32, report).outages.is_empty()
}

test "an unfinished line doesn't bring a node back" {
  report = report_for(failed_send.repeat(32) + "recessive 1407\nrecessive 11")
  expect report.verdict == :failed(:cut_off(34))
  brake = timeline_before(34, report).nodes["brake"]
  expect brake.state() == :bus_off and brake.recessive_runs == 127
}

test "an unfinished line is cut off, whatever it has in it" {
  last: [u8] = each(
    "frame brake 120#0A errors bra".bytes,
    "frame brake 120#0A err".bytes,
    "recessive 14".bytes,
    "# end".bytes,
    " ".bytes,
    "recessive 11\r".bytes,
    "# ö".bytes[..3],
  )

  expect timeline_for(concat([failed_send.repeat(31), last])) fails :cut_off(32)
}

test "a bad line before an unfinished one is the one that's reported" {
  contents = failed_send + "fame brake 1\nframe dash"
  expect timeline_for(contents) fails :malformed(BadLine {
    line: 2,
    mistake: :unknown_event("fame"),
  })
}

test "an unfinished line that's over the limit is too long" {
  contents = failed_send + "x".repeat(100)
  expect timeline_for(contents, 40) fails :malformed(BadLine { line: 2, mistake: :too_long(40) })
}

test "a text needs no last line ending" {
  expect confinement.replay_text("frame brake 1 errors brake").nodes["brake"].transmit_errors == 8
}

test "a header that's unfinished is cut off, though the file has no events either" {
  expect timeline_for("# bench run 4") fails :cut_off(1)
}

test "a file that's cut off or empty doesn't hide the trace beside it" {
  Fs.write_file("a", concat([failed_send.repeat(16), "frame brake 120#0A"]))
  Fs.write_file("b", "")
  Fs.write_file("c", failed_send.repeat(32))
  reports = folder_reports()
  expect reports.map(report => report.name) == ["a", "b", "c"]
  expect reports[0].verdict == :failed(:cut_off(17))
  expect reports[1].verdict == :failed(:no_events)
  expect reports[2].verdict is :replayed(timeline)
    and timeline.changes.map(change => (change.line, change.node, change.to))
      == [(16, "brake", :error_passive), (32, "brake", :bus_off)]
}

test "a file of many pieces replays as its text does, if its last line is whole" {
  cycle = failed_send.repeat(32) + "# größer {"x".repeat(9000)}\r\nrecessive 1408\r\n"
  text = "\u{feff}" + cycle.repeat(120) + "frame dash 2 errors dash"
  Fs.write_file("long", text)
  expect file_timeline("long") fails :cut_off(4081)

  Fs.write_file("long", text + "\n")
  expect file_timeline("long") == confinement.replay_text(text)
  expect file_timeline("long").changes.size == 360 and file_timeline("long").nodes.has("dash")
}

test "a bad line far into a file is reported by its number, and so is an unfinished one" {
  text = "recessive 11\n".repeat(100_000) + "frame brake 1 errors"
  Fs.write_file("a", text)
  expect file_timeline("a") fails :cut_off(100_001)

  Fs.write_file("a", text + "\n")
  expect file_timeline("a") fails :malformed(BadLine { line: 100_001, mistake: :incomplete })
}

type Lines = List<(Line, Ending)> where it.size <= 8

// Cuts a good trace after this many bytes, and expects its whole lines or else a refusal.
fn expect_cut_is_safe(trace: Str, size: Size) {
  kept = trace.bytes[..size]
  if not kept.is_empty() and not kept.ends_with("\n") {
    expect refusal_of(kept) == cut_off_at(kept.count(byte => byte == '\n') + 1)
  } else if ["frame", "recessive", "dominant"].any(keyword => kept.contains(keyword)) {
    expect timeline_for(kept) == confinement.replay_text(trace[..size])
  } else {
    expect timeline_for(kept) fails :no_events
  }
}

test "wherever a good trace is cut, no part of a line counts as an event" (
  has_byte_order_mark: Bool,
  lines: Lines,
) {
  var trace: Text = if has_byte_order_mark { "\u{feff}" } else { "" }
  for (line, ending) in lines { trace.add(written(line, ending)) }
  for size in 0..=trace.size { expect_cut_is_safe(trace, size) }
}

test "a cut is seen where one piece of a long file ends and the next begins" {
  // Each line has 1,024 bytes, and the blank one moves them all along by one.
  trace = each("", "\n") + "frame brake 1 errors brake #{"x".repeat(995)}\n".repeat(1025)
  for power in 12..=20 {
    for size in (1 << power) - 1..=(1 << power) + 1 { expect_cut_is_safe(trace, size) }
  }
}
