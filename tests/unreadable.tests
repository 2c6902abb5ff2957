// A file that can't be opened, or whose disk fails, is refused and gets no timeline at all.
import confinement
import io
import system { FakeDisk }
import ./helpers { failed_send, file_timeline, folder_reports, replayed_report, report_for }

with Fs, Disk, FileInfo, FileControl = FakeDisk.new()

test "a missing file isn't an empty trace" {
  expect file_timeline("a") fails :unreadable(io.Error { reason: :missing, .. })
}

test "a file that can't be opened has no timeline" {
  Fs.denied.push("a")
  report = report_for(failed_send + "frame")
  expect report.verdict is :failed(:unreadable(_)) and report.partial is none
}

test "a failing disk never makes part of a trace pass for all of it" {
  text = failed_send.repeat(32)
  Fs.write_file("a", text)
  simulate(() => {
    reports = folder_reports() catch _ { return }
    expect reports.map(report => report.name) == ["a"]
    expect reports[0] == replayed_report("a", text) or reports[0].verdict is :failed(:unreadable(_))
  })
}

test "a disk that fails anywhere in a long trace is reported" {
  text = "frame dash 1 # {"x".repeat(9000)}\n".repeat(120) + failed_send.repeat(32)
  Fs.write_file("a", text)

  // Each call fails in its turn, until the replay ends before it gets to the one that would.
  for good_calls in 0..1000 {
    Fs.failing_calls = [good_calls]
    whole = file_timeline("a") catch problem {
      expect problem is :unreadable(_)
      continue
    }

    expect whole == confinement.replay_text(text)
    if not Fs.failing_calls.is_empty() {
      expect good_calls > 4
      return
    }
  }

  panic("the file was never read to its end")
}

test "a disk that fails partway gives its error and no timeline" {
  set_time_limit(120s)
  contents = failed_send.repeat(100_000)

  // The file is read whole once, to find the call that's halfway.
  Fs.failing_calls = [1_000_000]
  expect report_for(contents).verdict is :replayed(_)
  calls = 1_000_000 - Fs.failing_calls[0]
  expect calls > 20

  Fs.failing_calls = [calls / 2]
  report = report_for(contents)
  expect report.verdict is :failed(:unreadable(_)) and report.partial is none
}
