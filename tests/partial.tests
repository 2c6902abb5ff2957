// A folder's file that's refused at a line still gets the timeline of the lines before that one.
import confinement { BadLine, Partial, TimeAway }
import system { FakeDisk }
import ./helpers { failed_send, report_for, timeline_before }

with Fs, Disk, FileInfo, FileControl = FakeDisk.new()

test "an outage that's under way at a bad line lasts to the end of the lines before it" {
  report = report_for(failed_send.repeat(34) + "fame brake 1\nrecessive 1408\n")
  expect report.verdict
    == :failed(:malformed(BadLine { line: 35, mistake: :unknown_event("fame") }))
  timeline = timeline_before(35, report)
  expect timeline.conflicts.map(conflict => conflict.line) == [33, 34]
  expect timeline.outages is [outage] and outage.away == TimeAway { frames: 2, conflicts: 2 }
}

test "the good names on a bad line aren't nodes" {
  report = report_for(failed_send + "frame dash 1 errors door b@d\n" + failed_send)
  expect report.verdict == :failed(:malformed(BadLine { line: 2, mistake: :bad_name("b@d") }))
  nodes = timeline_before(2, report).nodes
  expect nodes.keys() == ["brake"]
  expect (nodes["brake"].transmit_errors, nodes["brake"].receive_errors) == (8, 0)
}

test "a mark that changes the direction of text is refused, even in a comment" {
  report = report_for(failed_send + "recessive 11 # \u{202e}\n")
  expect report.verdict is :failed(problem)
    and "{problem}" == "line 2: it has a control character, or isn't UTF-8"
  expect timeline_before(2, report).nodes["brake"].transmit_errors == 8
}

// The rest of a file, from a line that's refused under a limit of 40 bytes.
const refused_endings: List<Text> = [
  "frame dash 1 errors dash",
  "recessive 1408\r",
  "# end",
  "fame brake 1\n{failed_send}",
  "frame dash 1 errors door b@d\nrecessive 1408\nframe",
  "recessive 1408 \u{1b}\n{failed_send}",
  "frame dash 1 errors dash # {"x".repeat(40)}\n{failed_send}",
  "x".repeat(100),
]

test "a file with no event before its refused line gets no timeline" {
  report = report_for(each("", "\u{feff}\n", "# bench run 4\n\n") + each(refused_endings), 40)
  expect report.verdict is :failed(:cut_off(_) | :malformed(_)) and report.partial is none
}

test "an event that leaves no mark is enough for a timeline" {
  report = report_for("# bench run 4\nrecessive 0\n\n" + each(refused_endings), 40)
  expect timeline_before(4, report).nodes.is_empty()
}

test "nothing from the refused line on counts, wherever in a long file's pieces it falls" {
  // These have 32 bytes each, so the refused line begins at, or lies across, a power of two.
  sends = (1 << each(7, 11, 12, 13)) - each(0, 1)
  earlier = each("", "#\n") + failed_send.repeat(sends)
  expect report_for(earlier + each(refused_endings), 40).partial
    == Partial { refused_line: earlier.count("\n") + 1, timeline: confinement.replay_text(earlier) }
}
