// Replays traces of a shared bus, to show why a node went quiet.

pub module

must be proved
must only panic explicitly

import grants
import io
import streams
import system { FileTime }
import ./climb
import ./node
import ./outage
import ./replay { Replay, explains_outages }
import ./timeline
import ./trace

pub type Timeline = timeline.Timeline
pub type Change = timeline.Change
pub type Cause = timeline.Cause
pub type Conflict = timeline.Conflict
pub type Outage = outage.Outage
pub type Climb = climb.Climb
pub type Identifier = climb.Identifier
pub type Witness = climb.Witness
pub type TimeAway = outage.TimeAway
pub type Node = node.Node
pub type State = node.State
pub type Frame = trace.Frame
pub type BadLine = trace.BadLine
pub type Mistake = trace.Mistake

// Why a trace couldn't be replayed.
pub type Problem =
  | unreadable(io.Error)
  | malformed(BadLine)
  | cut_off(Size)  // the number of the last line, which has no line ending
  | no_events
  | changed  // its size or modification time did, while it was being read

Problem is Shown {
  fn text(self) -> LogLine {
    match self {
      :unreadable(error) => "{error}"
      :malformed(bad) => "{bad}"
      :cut_off(line) => "line {line}: it has no line ending, so the trace may have been cut off"
      :no_events => "it has no events"
      :changed => "it changed while it was being read"
    }
  }
}

// A line is held whole, so without a limit a large file that isn't a trace could use up the memory.
// This leaves room for a frame with errors at tens of thousands of nodes.
pub const default_max_line_bytes = 1 << 20

// What came of one file in a folder. It has a `partial` if it was refused at a line, and an event
// came before that line.
pub data Report { name: Text, verdict: Verdict, partial: Partial? = none }
pub type Verdict = replayed(Timeline) | failed(Problem)

// The timeline of the lines before the one that was refused. It ends where they do.
pub data Partial { refused_line: Size, timeline: Timeline }

// Replays each file that's directly in the folder and isn't hidden, in order of name. A file that
// can't be replayed gets a report too, so this fails only if the folder can't be listed.
pub fn replay_folder(
  folder: grants.Readable,
  max_line_bytes: Size = default_max_line_bytes,
) -> List<Report> fails io.Error uses files.read {
  claim never uses files except [grants.Readable.list_names, read_trace]

  // No trace hides another, and each file that's listed is accounted for.
  claim fails == (grants.Readable.list_names failed _)
  claim before grants.Readable.list_names(_, listed) { listed == "." }
  claim if succeeds {
    any grants.Readable.list_names(_, _) returned listed {
      every name in listed {
        result.any(report => report.name == name) or report_on(name: name) returned none
      }
    }
  }

  // This isn't `list`, which fails as a whole if it can't look at one of the files.
  names = folder.list_names(".")
  var reports = List<Report>()
  for at, name in names {
    invariant every done in names[..at] {
      reports.any(report => report.name == done) or report_on(name: done) returned none
    }

    if report_on(folder, name, max_line_bytes) is some(report) { reports.push(report) }
  }

  reports
}

// Returns none for what isn't meant as a trace.
fn report_on(folder: grants.Readable, name: Str, max_line_bytes: Size) -> Report? {
  claim before read_trace(_, asked, limit) { asked == name and limit == max_line_bytes }
  claim if result is some(report) {
    report.name == name and match report.verdict {
      :replayed(reported) =>
        last read_trace returned whole and identical(whole, reported) and report.partial is none
      :failed(problem) => any read_trace failed refusal {
        identical(refusal.problem, problem) and identical(refusal.partial, report.partial)
      }
    }
  } else {
    name.starts_with(".")
      or read_trace failed Refusal { problem: :unreadable(io.Error { reason: :is_folder, .. }), .. }
  }

  if name.starts_with(".") { return none }
  whole = read_trace(folder, name, max_line_bytes) catch refusal {
    Refusal { problem, partial } = take refusal
    if problem is :unreadable(error) and error.reason == :is_folder { return none }
    return Report { name, verdict: :failed(problem), partial }
  }

  Report { name, verdict: :replayed(whole) }
}

// Replays one file in the folder or below it. It's read in pieces, so it needn't fit in memory.
// A line is refused if it has more than `max_line_bytes`, counting its line ending. The last
// line has to end with a line feed too, and the file has to have an event, and keep its size and
// modification time while it's being read.
pub fn replay_file(
  folder: grants.Readable,
  name: Str,
  max_line_bytes: Size = default_max_line_bytes,
) -> Timeline fails Problem uses files.read {
  claim never uses files except [read_trace]
  claim before read_trace(_, asked, limit) { asked == name and limit == max_line_bytes }
  claim if succeeds { last read_trace returned whole and identical(whole, result) }
  claim if fails Problem(problem) {
    any read_trace failed refusal { identical(refusal.problem, problem) }
  }

  claim fails == (read_trace failed _)

  read_trace(folder, name, max_line_bytes) catch refusal { fail refusal.problem }
}

type Refusal { problem: Problem, partial: Partial? = none }

// Replays a file. If it's refused at a line, the refusal has what came before that line.
fn read_trace(folder: grants.Readable, name: Str, max_line_bytes: Size) -> Timeline fails Refusal {
  claim never uses files except [grants.Readable.read_with, grants.Readable.stat]
  claim before grants.Readable.read_with(_, asked, _) { asked == name }
  claim before grants.Readable.stat(_, asked) { asked == name }
  claim grants.Readable.read_with.calls.size == Int(grants.Readable.stat returned _)

  // A read that stops early never passes for the whole trace, and nor does one with a bad line.
  claim (succeeds or fails Refusal { problem: :no_events, .. })
    == (grants.Readable.read_with returned _
      and not (replay_line failed _)
      and not (next_line failed _)
      and not (grants.Readable.stat failed _)
      and not has_seen_a_change())

  // A timeline, whole or partial, is of a file that had one size and one modification time before
  // the read and after it.
  claim before grants.Readable.read_with(_, _, _) { grants.Readable.stat(_, name) returned _ }
  claim if succeeds or fails Refusal { partial: some(_), .. } {
    has_looked_since_reading(name) and not has_seen_a_change()
  }

  // A change comes before any problem with a line, and no other file is said to have changed.
  claim (fails Refusal { problem: :changed, .. }) == has_seen_a_change()

  // A file that recorded nothing never gets a timeline, and no other is said to have no events.
  claim if succeeds { Replay.record.calls.size > 0 }
  claim if fails Refusal { problem: :no_events, .. } { Replay.record.calls.size == 0 }

  // Every bus-off has its outage, and each outage adds up.
  claim if succeeds { explains_outages(result) }

  // Only whole lines are replayed.
  claim before replay_line(_, _, _) { last next_line returned true }

  // Nothing after a refused line is replayed, and the line itself leaves the replay as it was.
  claim before replay_line(_, _, _) { not (replay_line failed _) and not (next_line failed _) }

  // What came before is given exactly when a line was refused after an event, so a disk's failure
  // has none. It's under that line's number, and its outages are as sound as any timeline's.
  claim if fails Refusal { problem, partial } {
    if partial is some(given) {
      refused_line_of(problem) == given.refused_line
        and Replay.record.calls.size > 0
        and explains_outages(given.timeline)
        and last Replay.finish returned finished
        and identical(finished, given.timeline)
    } else {
      refused_line_of(problem) is none or Replay.record.calls.size == 0
    }
  }

  stamp = stamp_of(folder, name)
  var replay = Replay()
  read_into(edit replay, folder, name, max_line_bytes) catch e {
    // A change can look like a bad line, or a read that failed. But what couldn't be opened wasn't
    // being read, and a subfolder that's being recorded to is still no trace.
    if e is not io.Error { reason: :is_folder | :not_file | :denied, .. } {
      check_unchanged(folder, name, stamp)
    }

    (problem, refused_line) = match e {
      io.Error(error) => fail Refusal { problem: :unreadable(error) }
      BadLine(bad) => (Problem.malformed(bad), bad.line)
      UnfinishedLine(last) => (Problem.cut_off(last.number), last.number)
      streams.LineTooLong(long) => {
        bad = BadLine { line: long.number, mistake: :too_long(max_line_bytes) }
        (Problem.malformed(bad), bad.line)
      }
    }

    // A timeline of no events would pass for a bus that had no trouble.
    if not replay.has_events { fail Refusal { problem } }
    fail Refusal { problem, partial: Partial { refused_line, timeline: replay.finish() } }
  }

  check_unchanged(folder, name, stamp)
  if not replay.has_events { fail Refusal { problem: :no_events } }
  replay.finish()
}

type Stamp { size: Int, modified: FileTime }

// Returns none if there's no such file. A handle doesn't follow a link here, so a link's stamp is
// its own.
fn stamp_of(folder: grants.Readable, name: Str) -> Stamp? fails Refusal {
  found = folder.stat(name) catch error { fail Refusal { problem: :unreadable(error) } }
  found.map(stat => Stamp { size: stat.size, modified: stat.modified })
}

fn check_unchanged(folder: grants.Readable, name: Str, earlier: Stamp?) fails Refusal {
  if stamp_of(folder, name) != earlier { fail Refusal { problem: :changed } }
}

spec fn has_looked_since_reading(name: Str) -> Bool {
  (after grants.Readable.read_with(_, _, _) returned _ { grants.Readable.stat(_, name) returned _ })
    and (after grants.Readable.read_with(_, _, _) failed _ {
      grants.Readable.stat(_, name) returned _
    })
}

spec fn has_seen_a_change() -> Bool {
  any grants.Readable.stat(_, _) returned one {
    any grants.Readable.stat(_, _) returned other {
      one?.size != other?.size or one?.modified != other?.modified
    }
  }
}

spec fn refused_line_of(problem: Problem) -> Size? {
  match problem {
    :malformed(bad) => bad.line
    :cut_off(line) => line
    :unreadable(_) | :no_events | :changed => none
  }
}

// Reads a file into a replay, which keeps the earlier lines if one is refused.
fn read_into(edit replay: Replay, folder: grants.Readable, name: Str, max_line_bytes: Size) {
  var lines = streams.LineReader.new_fail_fast(max_line_bytes), pending = List<u8>()
  folder.read_with(name, chunk => {
    pending.extend(chunk)
    replay_pending(edit replay, edit lines, edit pending, ended: false)
  })

  replay_pending(edit replay, edit lines, edit pending, ended: true)
}

// Replays the whole lines that have been read so far.
fn replay_pending(
  edit replay: Replay,
  edit lines: streams.LineReader,
  edit pending: List<u8>,
  ended: Bool,
) {
  claim fails == (replay_line failed _ or next_line failed _)
  claim replay.has_events == ((old replay).has_events or Replay.record called)

  while next_line(edit lines, edit pending, ended) {
    replay_line(edit replay, lines.line(), lines.number)
  }
}

type UnfinishedLine { number: Size }

// Moves to the next whole line, if there is one yet. One with no line feed is refused whatever it
// holds, since the start of a line can look like a good line that says something else.
fn next_line(edit lines: streams.LineReader, edit pending: List<u8>, ended: Bool) -> Bool
    fails streams.LineTooLong | UnfinishedLine {
  claim if succeeds and result { lines.line_with_ending().ends_with("\n") }

  if not lines.next_from_buffer(edit pending, ended) { return false }
  if not lines.line_with_ending().ends_with("\n") { fail UnfinishedLine { number: lines.number } }
  true
}

// Replays a trace that's already in memory. It fails at the first line that can't be read, since
// every counter after that would be a guess.
pub fn replay_text(text: Str) -> Timeline fails BadLine uses nothing {
  spec lines = text.lines()

  // Every line is replayed once, in order and under its own number.
  claim before replay_line(_, bytes, line) {
    line == replay_line.calls.size + 1
      and lines.get(line - 1) is some(wanted)
      and bytes == wanted.bytes
  }

  claim if succeeds { replay_line.calls.size == lines.size }
  claim fails == (replay_line failed _)
  claim if succeeds { result.is_replay_of(events_in(lines)) }
  claim if succeeds { explains_outages(result) }

  var replay = Replay()
  for index, line in text.lines() {
    // The timeline so far is the replay of the lines so far.
    invariant replay.timeline.is_replay_of(events_in(lines[..index]))

    replay_line(edit replay, line, index + 1)
  }

  replay.finish()
}

// Replays the event on a line, if it has one.
fn replay_line(edit replay: Replay, bytes: [u8], line: Size) fails BadLine {
  claim before trace.parse_line(parsed, number) { parsed == bytes and number == line }
  claim before Replay.record(_, number, event) {
    number == line and last trace.parse_line returned some(parsed) and identical(parsed, event)
  }

  claim trace.parse_line.calls.size == 1
  claim fails == (trace.parse_line failed _)
  claim if fails { identical(replay, old replay) }
  claim Replay.record.calls.size == Int(trace.parse_line returned some(_))
  claim every past: List<trace.Event> {
    if succeeds and (old replay).timeline.is_replay_of(past) {
      replay.timeline.is_replay_of(past + event_on(bytes, line))
    }
  }

  if trace.parse_line(bytes, line) is some(event) { replay.record(line, event) }
}

spec fn event_on(bytes: [u8], line: Size) -> [trace.Event] {
  if trace.parse_line(bytes, line) returns some(event) { [event] } else { [] }
}

spec fn events_in(lines: [Str]) -> [trace.Event] {
  claim result.size <= lines.size

  last = lines.last() else return []
  number = Size.of(lines.size) else return []
  events_in(lines[..lines.size - 1]) + event_on(last, number)
}
