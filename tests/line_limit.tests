// A file's line is refused if it's longer than max_line_bytes.
import confinement { BadLine, Partial, Report }
import system { FakeDisk }
import ./helpers {
  failed_send, file_timeline, folder_reports, replayed_report, report_for, timeline_before,
}

with Fs, Disk, FileInfo, FileControl = FakeDisk.new()

test "a line can be as long as the caller allows, counting its line ending, and no longer" {
  last = "frame brake 1 #{"x".repeat(each(50, 200_000, 3 << 20))}" + each("", "\n", "\r\n")
  Fs.write_file("a", failed_send + last)
  partial = Partial { refused_line: 2, timeline: confinement.replay_text(failed_send) }
  cut_off = Report { name: "a", verdict: :failed(:cut_off(2)), partial }
  expect folder_reports(last.size)
    == [if last.ends_with("\n") { replayed_report("a", failed_send + last) } else { cut_off }]
  bad = BadLine { line: 2, mistake: :too_long(last.size - 1) }
  expect folder_reports(last.size - 1)
    == [Report { name: "a", verdict: :failed(:malformed(bad)), partial }]
}

test "the default limit on a line leaves room for errors at 50,000 nodes" {
  names = List.filled_by(50_000, i => "door_module_{i}")
  Fs.write_file("a", "frame engine 1 errors {names.join(" ")}\n")
  expect file_timeline("a").nodes.size == 50_001
}

test "a line that's too long has the timeline before it" {
  report = report_for(failed_send.repeat(2) + "x".repeat(100) + "\n" + failed_send, 40)
  expect report.verdict == :failed(:malformed(BadLine { line: 3, mistake: :too_long(40) }))
  expect timeline_before(3, report).nodes["brake"].transmit_errors == 16
}
