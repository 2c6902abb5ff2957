// A file's whole lines are read just as a text's are.
import confinement { Partial, Report, Verdict }
import system { FakeDisk }
import ./helpers { failed_send, file_timeline, folder_reports }

with Fs, Disk, FileInfo, FileControl = FakeDisk.new()

// What a file and a text could disagree on: where lines end, and what's dropped from them.
const pieces: List<Text> = ["frame brake 1 errors brake", "\n", "\r", "\u{feff}", " #", "\u{2028}"]

// What should come of a file that holds this text. Its whole lines are read as a text's are.
fn expected_verdict(text: Str) -> Verdict {
  whole_lines = if text.find_last('\n') is some(at) { text[..at + 1] } else { "" }
  timeline = confinement.replay_text(whole_lines) catch bad { return :failed(:malformed(bad)) }
  if whole_lines != text { return :failed(:cut_off(text.count("\n") + 1)) }

  // The only event that the pieces can spell is a frame, which names a node.
  if timeline.nodes.is_empty() { :failed(:no_events) } else { :replayed(timeline) }
}

// What should be given for the lines before the one at which that file is refused.
fn expected_partial(text: Str) -> Partial? {
  refused_line = match expected_verdict(text) {
    :failed(:malformed(bad)) => bad.line
    :failed(:cut_off(line)) => line
    else => return none
  }

  earlier = text.split('\n').list()[..refused_line - 1].map(line => "{line}\n").join("")
  :replayed(timeline) = expected_verdict(earlier) else return none
  Partial { refused_line, timeline }
}

test "every short file replays as its text does, or is refused for its first problem" {
  text = List.filled_by(4, _ => each([""] + pieces)).join("") + each("", "\n")
  Fs.write_file("a", text)
  expect folder_reports()
    == [Report { name: "a", verdict: expected_verdict(text), partial: expected_partial(text) }]
}

test "a file may begin with more than one byte order mark, as a text may" {
  Fs.write_file("a", "\u{feff}\u{feff}" + failed_send)
  expect file_timeline("a") == confinement.replay_text(failed_send)
}
