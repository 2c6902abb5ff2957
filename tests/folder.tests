// Which of a folder's files get a report, in what order, and that none of them hides another.
import confinement { BadLine }
import io
import system { FakeDisk }
import ./helpers { failed_send, file_timeline, folder_reports, replayed_report }

with Fs, Disk, FileInfo, FileControl = FakeDisk.new()

test "an empty folder has no reports" { expect folder_reports().is_empty() }

test "traces are replayed in order of name, each from a fresh start" {
  Fs.write_file("b.trace", failed_send.repeat(16))
  Fs.write_file("a.txt", failed_send.repeat(31))
  expect folder_reports() == [
    replayed_report("a.txt", failed_send.repeat(31)),
    replayed_report("b.trace", failed_send.repeat(16)),
  ]
}

test "hidden files and subfolders are left out, but can be asked for by name" {
  name = each(".draft", "old/a.trace")
  Fs.write_file(name, failed_send)
  expect folder_reports().is_empty()
  expect file_timeline(name).nodes.has("brake")
}

test "a bad trace is reported, and doesn't hide the others" {
  Fs.write_file("a", concat([failed_send, [0xff], "\n"]))
  Fs.write_file("b", failed_send)
  Fs.write_file("c", failed_send)
  Fs.denied.push("b")
  reports = folder_reports()
  expect reports.size == 3
  expect reports[0].verdict == :failed(:malformed(BadLine { line: 2, mistake: :not_text }))
  expect reports[1].verdict is :failed(:unreadable(error)) and error.reason == :denied
  expect reports[2] == replayed_report("c", failed_send)
}

test "a name can't lead out of the folder" {
  name = each("../a.trace", "/etc/passwd")
  expect file_timeline(name) fails :unreadable(io.Error { reason: :invalid, .. })
}

test "every file of a large folder gets its own report" {
  names = List.filled_by(300, i => i.zero_pad(3))
  for name in names { Fs.write_file(name, "frame ecu{name} 1\n") }
  expect folder_reports() == names.map(name => replayed_report(name, "frame ecu{name} 1"))
}

test "a problem says what went wrong" {
  Fs.write_file("a", "\nframe\n")
  Fs.write_file("b", failed_send)
  Fs.denied.push("b")
  problems = folder_reports().map(report => match report.verdict {
    :failed(problem) => "{problem}"
    :replayed(_) => "none"
  })

  expect problems == ["line 2: it ends too soon", "\"b\": access is denied"]
}
