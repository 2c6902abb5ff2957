// Replays traces of a shared bus, to show why a node went quiet. This file has the three calls, and
// then the types of their answers.

pub module

must be proved
must only panic explicitly

import grants
import io
import ./climb
import ./node
import ./outage
import ./replay { Replay, events_in, explains_outages, replay_line }
import ./timeline
import ./trace
import ./trace_file { Refusal, read_trace }

// A line is held whole, so without a limit a large file that isn't a trace could use up the memory.
// This leaves room for a frame with errors at tens of thousands of nodes.
pub const default_max_line_bytes = 1 << 20

// Replays each file that's directly in the folder and isn't hidden, in order of name. A file that
// can't be replayed gets a report too, so this fails only if the folder can't be listed.
pub fn replay_folder(
  folder: grants.Readable,
  max_line_bytes: Size = default_max_line_bytes,
) -> List<Report> fails io.Error uses files.read {
  claim never uses files except [grants.Readable.list_names, read_trace]

  // No trace hides another, and each file that's listed is accounted for.
  claim fails == (grants.Readable.list_names failed _)
  claim before grants.Readable.list_names(_, listed) { listed == "." }
  claim if succeeds {
    any grants.Readable.list_names(_, _) returned listed {
      every name in listed {
        result.any(report => report.name == name) or report_on(name: name) returned none
      }
    }
  }

  // This isn't `list`, which fails as a whole if it can't look at one of the files.
  names = folder.list_names(".")
  var reports = List<Report>()
  for at, name in names {
    invariant every done in names[..at] {
      reports.any(report => report.name == done) or report_on(name: done) returned none
    }

    if report_on(folder, name, max_line_bytes) is some(report) { reports.push(report) }
  }

  reports
}

// Replays one file in the folder or below it. It's read in pieces, so it needn't fit in memory.
// A line is refused if it has more than `max_line_bytes`, counting its line ending. The last
// line has to end with a line feed too, and the file has to have an event, and keep its size and
// modification time while it's being read.
pub fn replay_file(
  folder: grants.Readable,
  name: Str,
  max_line_bytes: Size = default_max_line_bytes,
) -> Timeline fails Problem uses files.read {
  claim never uses files except [read_trace]
  claim before read_trace(_, asked, limit) { asked == name and limit == max_line_bytes }
  claim if succeeds { last read_trace returned whole and identical(whole, result) }
  claim if fails Problem(problem) {
    any read_trace failed refusal { identical(refusal.problem, problem) }
  }

  claim fails == (read_trace failed _)

  read_trace(folder, name, max_line_bytes) catch refusal { fail refusal.problem }
}

// Replays a trace that's already in memory. It fails at the first line that can't be read, since
// every counter after that would be a guess.
pub fn replay_text(text: Str) -> Timeline fails BadLine uses nothing {
  spec lines = text.lines()

  // Every line is replayed once, in order and under its own number.
  claim before replay_line(_, bytes, line) {
    line == replay_line.calls.size + 1
      and lines.get(line - 1) is some(wanted)
      and bytes == wanted.bytes
  }

  claim if succeeds { replay_line.calls.size == lines.size }
  claim fails == (replay_line failed _)
  claim if succeeds { result.is_replay_of(events_in(lines)) }
  claim if succeeds { explains_outages(result) }

  var replay = Replay()
  for index, line in text.lines() {
    // The timeline so far is the replay of the lines so far.
    invariant replay.timeline.is_replay_of(events_in(lines[..index]))

    replay_line(edit replay, line, index + 1)
  }

  replay.finish()
}

// What came of one file in a folder. It has a `partial` if it was refused at a line, and an event
// came before that line.
pub data Report { name: Text, verdict: Verdict, partial: Partial? = none }
pub type Verdict = replayed(Timeline) | failed(Problem)

// The timeline of the lines before the one that was refused. It ends where they do.
pub data Partial { refused_line: Size, timeline: Timeline }

// Why a trace couldn't be replayed.
pub type Problem =
  | unreadable(io.Error)
  | malformed(BadLine)
  | cut_off(Size)  // the number of the last line, which has no line ending
  | no_events
  | changed  // its size or modification time did, while it was being read

Problem is Shown {
  fn text(self) -> LogLine {
    match self {
      :unreadable(error) => "{error}"
      :malformed(bad) => "{bad}"
      :cut_off(line) => "line {line}: it has no line ending, so the trace may have been cut off"
      :no_events => "it has no events"
      :changed => "it changed while it was being read"
    }
  }
}

pub type Timeline = timeline.Timeline
pub type Change = timeline.Change
pub type Cause = timeline.Cause
pub type Conflict = timeline.Conflict
pub type Outage = outage.Outage
pub type Climb = climb.Climb
pub type Identifier = climb.Identifier
pub type Witness = climb.Witness
pub type TimeAway = outage.TimeAway
pub type Node = node.Node
pub type State = node.State
pub type Frame = trace.Frame
pub type BadLine = trace.BadLine
pub type Mistake = trace.Mistake

// Returns none for what isn't meant as a trace.
fn report_on(folder: grants.Readable, name: Str, max_line_bytes: Size) -> Report? {
  claim before read_trace(_, asked, limit) { asked == name and limit == max_line_bytes }
  claim if result is some(report) {
    report.name == name and match report.verdict {
      :replayed(reported) =>
        last read_trace returned whole and identical(whole, reported) and report.partial is none
      :failed(problem) => any read_trace failed refusal {
        identical(refusal.problem, problem) and identical(refusal.partial, report.partial)
      }
    }
  } else {
    name.starts_with(".")
      or read_trace failed Refusal { problem: :unreadable(io.Error { reason: :is_folder, .. }), .. }
  }

  if name.starts_with(".") { return none }
  whole = read_trace(folder, name, max_line_bytes) catch refusal {
    Refusal { problem, partial } = take refusal
    if problem is :unreadable(error) and error.reason == :is_folder { return none }
    return Report { name, verdict: :failed(problem), partial }
  }

  Report { name, verdict: :replayed(whole) }
}
