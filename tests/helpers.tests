// What the tests share. A test that replays files has a fake disk, and writes them by
// `Fs.write_file` or has one of these helpers do it.
import confinement { Report, Timeline, default_max_line_bytes }
import grants
import system { FakeDisk }

with Fs, Disk, FileInfo, FileControl = FakeDisk.new()

// It takes 16 of these to make brake passive, and 32 to put it off the bus. Each has 32 bytes.
pub const failed_send = "frame brake 120#0A errors brake\n"
pub const good_send = "frame brake 120#0A\n"

pub fn folder_reports(max_line_bytes: Size = default_max_line_bytes) -> List<Report> {
  confinement.replay_folder(grants.fake_folder().readable, max_line_bytes)
}

pub fn file_timeline(name: Str, max_line_bytes: Size = default_max_line_bytes) -> Timeline {
  confinement.replay_file(grants.fake_folder().readable, name, max_line_bytes)
}

// Writes the file `a`, and replays the folder, which has to have nothing else in it.
pub fn report_for(contents: [u8], max_line_bytes: Size = default_max_line_bytes) -> Report {
  Fs.write_file("a", contents)
  reports = folder_reports(max_line_bytes)
  expect reports.size == 1
  reports[0]
}

// Writes the file `a`, and replays it by name.
pub fn timeline_for(contents: [u8], max_line_bytes: Size = default_max_line_bytes) -> Timeline {
  Fs.write_file("a", contents)
  file_timeline("a", max_line_bytes)
}

// Does the same, and returns the problem as it prints, or none if the file is replayed.
pub fn refusal_of(contents: [u8]) -> Text? {
  _ = timeline_for(contents) catch problem { return "{problem}" }
  none
}

// Expects a report to have a timeline of the lines before this one, and returns it.
pub fn timeline_before(line: Size, report: Report) -> Timeline {
  partial = report.partial else panic("the report has no timeline")
  expect partial.refused_line == line
  partial.timeline
}

// The report for a file that replays just as this text does.
pub fn replayed_report(name: Str, text: Str) -> Report {
  Report { name, verdict: :replayed(confinement.replay_text(text)) }
}

// A good line, for tests that generate traces and then cut them. Most of these lines have a
// beginning that's a good line too, and says something else.
pub type Line = frame(u8, Set<u8>) | recessive(u16) | dominant(u16) | comment | blank
pub type Ending = lf | crlf | comment_and_lf

pub fn written(line: Line, ending: Ending) -> Text {
  words = match line {
    :frame(sender, errors_at) => {
      names = errors_at.keys().first_items(3).map(number => " ecu{number % 12}").join("")
      "frame ecu{sender % 12} 120#größe{if names.is_empty() { "" } else { " errors" }}{names}"
    }
    :recessive(bits) => "recessive {bits}"
    :dominant(bits) => "dominant {bits}"
    :comment => "# bench run 4"
    :blank => ""
  }

  words + ["\n", "\r\n", "  # 20 €\n"][Int(ending)]
}
