// A replay that runs out of memory takes the whole program with it, and every other trace's report.
import confinement { BadLine, Report, Witness }
import system { FakeDisk }
import tasks
import ./helpers { failed_send, folder_reports }

with Fs, Disk, FileInfo, FileControl = FakeDisk.new()

// Counts the changes in a trace. The test fails if the replay needs more memory than this.
fn count_changes_within(memory: Int, text: Str) -> Size {
  tasks.isolated(limits: tasks.Limits { memory }, () => confinement.replay_text(text).changes.size)
}

// Noise that every listener sees takes them all to 127. After that, each bad frame makes them all
// passive, and each good one makes them all active again.
fn noisy_bus(listeners: Int, content: Str, swings: Int) -> Text {
  names = List.filled_by(listeners, i => "ecu{i}")
  bad = "frame engine {content} errors {names.join(" ")}\n"
  bad.repeat(127) + "{bad}frame engine {content}\n".repeat(swings)
}

test "noise that a large bus all sees at once doesn't fill the memory" {
  expect count_changes_within(16 << 20, noisy_bus(110, "1", 100)) == 22_000
}

type Listeners = Int where 1 <= it <= 200
type Swings = Int where 1 <= it <= 20
type ContentBytes = Int where 1 <= it <= 5000

test "memory grows with the trace and with its changes, and not with one times the other" (
  listeners: Listeners,
  content_bytes: ContentBytes,
  swings: Swings,
) {
  text = noisy_bus(listeners, "x".repeat(content_bytes), swings)
  changes = 2 * swings * listeners
  expect count_changes_within((1 << 20) + 4 * text.size + 500 * changes, text) == changes
}

// The test fails if the replay needs more memory than this.
fn folder_reports_within(memory: Int) -> List<Report> {
  limits = tasks.Limits { memory }
  tasks.isolated(limits: limits, () => folder_reports())
}

test "a capture of zeros that's larger than memory doesn't hide the trace beside it" {
  Fs.write_file("a.bin", List.filled(32 << 20, u8(0)))
  Fs.write_file("b.trace", "frame brake 1\n")
  reports = folder_reports_within(8 << 20)
  expect reports.size == 2
  expect reports[0].verdict is :failed(:malformed(BadLine { line: 1, .. }))
  expect reports[1].verdict == :replayed(confinement.replay_text("frame brake 1"))
}

test "whatever fills the rest of a file, it's refused without being held in memory" {
  (start, line) = each(("", 1), ("frame brake 1 errors ", 1), ("recessive 11\n\n# ", 3))
  filler: List<u8> = each([0], [0xff], copy "x ".bytes, copy "frame brake 1\r".bytes)
  var contents = copy filler
  while contents.size < 16 << 20 { contents += contents }
  Fs.write_file("a", concat([start, contents, [0]]))
  expect folder_reports_within(8 << 20)[0].verdict is :failed(:malformed(bad)) and bad.line == line
}

// Each round has a failed send and 8 good ones, so it leaves the transmit counter where it was.
// Every send has a payload of its own.
fn rounds(identifier_in: fn(Int) -> Text) -> Text {
  var text = ""
  for round in 0..100_000 {
    start = "frame brake {identifier_in(round)}#{round}"
    text.add("{start}.0 errors brake dash\n")
    for send in 1..=8 { text.add("{start}.{send}\n") }
  }

  text
}

test "memory doesn't grow with the sends in a climb" {
  set_time_limit(120s)
  Fs.write_file("a", concat([failed_send, rounds(_ => "120"), failed_send.repeat(31)]))
  expect folder_reports_within(1 << 20)[0].verdict is :replayed(timeline)
    and timeline.outages is [outage]
    and (outage.line, outage.climb.first_line) == (900_032, 1)
    and (outage.climb.failed_sends, outage.climb.sends) == (100_032, 900_032)
    and outage.climb.witnesses == [Witness { node: "dash", failed_sends: 100_000 }]
}

test "memory doesn't grow with climbs that fell back to zero" {
  set_time_limit(120s)
  Fs.write_file("a", rounds(round => "id{round}"))
  expect folder_reports_within(1 << 20)[0].verdict is :replayed(timeline)
    and timeline.outages.is_empty()
}
