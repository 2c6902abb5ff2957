import confinement { BadLine, Partial, Report, Verdict }
import io
import system { FakeDisk }
import ./helpers { failed_send, file_timeline, folder_reports, replayed_report }

with Fs, Disk, FileInfo, FileControl = FakeDisk.new()

test "an empty folder has no reports" { expect folder_reports().is_empty() }

test "traces are replayed in order of name, each from a fresh start" {
  Fs.write_file("b.trace", failed_send.repeat(16))
  Fs.write_file("a.txt", failed_send.repeat(31))
  expect folder_reports() == [
    replayed_report("a.txt", failed_send.repeat(31)),
    replayed_report("b.trace", failed_send.repeat(16)),
  ]
}

test "hidden files and subfolders are left out, but can be asked for by name" {
  name = each(".draft", "old/a.trace")
  Fs.write_file(name, failed_send)
  expect folder_reports().is_empty()
  expect file_timeline(name).nodes.has("brake")
}

test "a bad trace is reported, and doesn't hide the others" {
  Fs.write_file("a", concat([failed_send, [0xff], "\n"]))
  Fs.write_file("b", failed_send)
  Fs.write_file("c", failed_send)
  Fs.denied.push("b")
  reports = folder_reports()
  expect reports.size == 3
  expect reports[0].verdict == :failed(:malformed(BadLine { line: 2, mistake: :not_text }))
  expect reports[1].verdict is :failed(:unreadable(error)) and error.reason == :denied
  expect reports[2] == replayed_report("c", failed_send)
}

test "a name can't lead out of the folder" {
  name = each("../a.trace", "/etc/passwd")
  expect file_timeline(name) fails :unreadable(io.Error { reason: :invalid, .. })
}

test "a missing file isn't an empty trace" {
  expect file_timeline("a") fails :unreadable(io.Error { reason: :missing, .. })
}

test "a failing disk never makes part of a trace pass for all of it" {
  text = failed_send.repeat(32)
  Fs.write_file("a", text)
  simulate(() => {
    reports = folder_reports() catch _ { return }
    expect reports.map(report => report.name) == ["a"]
    expect reports[0] == replayed_report("a", text) or reports[0].verdict is :failed(:unreadable(_))
  })
}

test "a disk that fails anywhere in a long trace is reported" {
  text = "frame dash 1 # {"x".repeat(9000)}\n".repeat(120) + failed_send.repeat(32)
  Fs.write_file("a", text)

  // Each call fails in its turn, until the replay ends before it gets to the one that would.
  for good_calls in 0..1000 {
    Fs.failing_calls = [good_calls]
    whole = file_timeline("a") catch problem {
      expect problem is :unreadable(_)
      continue
    }

    expect whole == confinement.replay_text(text)
    if not Fs.failing_calls.is_empty() {
      expect good_calls > 4
      return
    }
  }

  panic("the file was never read to its end")
}

test "every file of a large folder gets its own report" {
  names = List.filled_by(300, i => i.zero_pad(3))
  for name in names { Fs.write_file(name, "frame ecu{name} 1\n") }
  expect folder_reports() == names.map(name => replayed_report(name, "frame ecu{name} 1"))
}

test "a line can be as long as the caller allows, counting its line ending, and no longer" {
  last = "frame brake 1 #{"x".repeat(each(50, 200_000, 3 << 20))}" + each("", "\n", "\r\n")
  Fs.write_file("a", failed_send + last)
  partial = Partial { refused_line: 2, timeline: confinement.replay_text(failed_send) }
  cut_off = Report { name: "a", verdict: :failed(:cut_off(2)), partial }
  expect folder_reports(last.size)
    == [if last.ends_with("\n") { replayed_report("a", failed_send + last) } else { cut_off }]
  bad = BadLine { line: 2, mistake: :too_long(last.size - 1) }
  expect folder_reports(last.size - 1)
    == [Report { name: "a", verdict: :failed(:malformed(bad)), partial }]
}

test "the default limit on a line leaves room for errors at 50,000 nodes" {
  names = List.filled_by(50_000, i => "door_module_{i}")
  Fs.write_file("a", "frame engine 1 errors {names.join(" ")}\n")
  expect file_timeline("a").nodes.size == 50_001
}

test "a problem says what went wrong" {
  Fs.write_file("a", "\nframe\n")
  Fs.write_file("b", failed_send)
  Fs.denied.push("b")
  problems = folder_reports().map(report => match report.verdict {
    :failed(problem) => "{problem}"
    :replayed(_) => "none"
  })

  expect problems == ["line 2: it ends too soon", "\"b\": access is denied"]
}

// What a file and a text could disagree on: where lines end, and what's dropped from them.
const pieces: List<Text> = ["frame brake 1 errors brake", "\n", "\r", "\u{feff}", " #", "\u{2028}"]

// What should come of a file that holds this text. Its whole lines are read as a text's are.
fn expected_verdict(text: Str) -> Verdict {
  whole_lines = if text.find_last('\n') is some(at) { text[..at + 1] } else { "" }
  timeline = confinement.replay_text(whole_lines) catch bad { return :failed(:malformed(bad)) }
  if whole_lines != text { return :failed(:cut_off(text.count("\n") + 1)) }

  // The only event that the pieces can spell is a frame, which names a node.
  if timeline.nodes.is_empty() { :failed(:no_events) } else { :replayed(timeline) }
}

// What should be given for the lines before the one at which that file is refused.
fn expected_partial(text: Str) -> Partial? {
  refused_line = match expected_verdict(text) {
    :failed(:malformed(bad)) => bad.line
    :failed(:cut_off(line)) => line
    else => return none
  }

  earlier = text.split('\n').list()[..refused_line - 1].map(line => "{line}\n").join("")
  :replayed(timeline) = expected_verdict(earlier) else return none
  Partial { refused_line, timeline }
}

test "every short file replays as its text does, or is refused for its first problem" {
  text = List.filled_by(4, _ => each([""] + pieces)).join("") + each("", "\n")
  Fs.write_file("a", text)
  expect folder_reports()
    == [Report { name: "a", verdict: expected_verdict(text), partial: expected_partial(text) }]
}

test "a file may begin with more than one byte order mark, as a text may" {
  Fs.write_file("a", "\u{feff}\u{feff}" + failed_send)
  expect file_timeline("a") == confinement.replay_text(failed_send)
}
