// Replays a trace that's in a file, and decides whether to refuse it.
import grants
import io
import streams
import system { FileTime }
import ./confinement { Partial, Problem }
import ./replay { Replay, explains_outages, replay_line }
import ./timeline { Timeline }
import ./trace { BadLine }

internal data Refusal { problem: Problem, partial: Partial? = none }

// Replays a file. If it's refused at a line, the refusal has what came before that line.
internal fn read_trace(folder: grants.Readable, name: Str, max_line_bytes: Size) -> Timeline
    fails Refusal {
  claim never uses files except [grants.Readable.read_with, grants.Readable.stat]
  claim before grants.Readable.read_with(_, asked, _) { asked == name }
  claim before grants.Readable.stat(_, asked) { asked == name }
  claim grants.Readable.read_with.calls.size == Int(grants.Readable.stat returned _)

  // A read that stops early never passes for the whole trace, and nor does one with a bad line.
  claim (succeeds or fails Refusal { problem: :no_events, .. })
    == (has_read_every_line() and not (grants.Readable.stat failed _) and not has_seen_a_change())

  // A timeline, whole or partial, is of a file that had one size and one modification time before
  // the read and after it.
  claim before grants.Readable.read_with(_, _, _) { grants.Readable.stat(_, name) returned _ }
  claim if succeeds or fails Refusal { partial: some(_), .. } {
    has_looked_since_reading(name) and not has_seen_a_change()
  }

  // A change comes before any problem with a line, and no other file is said to have changed.
  claim (fails Refusal { problem: :changed, .. }) == has_seen_a_change()

  // A file that recorded nothing never gets a timeline, and no other is said to have no events.
  claim if succeeds { Replay.record.calls.size > 0 }
  claim if fails Refusal { problem: :no_events, .. } { Replay.record.calls.size == 0 }

  // Every bus-off has its outage, and each outage adds up.
  claim if succeeds { explains_outages(result) }

  // Only whole lines are replayed.
  claim before replay_line(_, _, _) { last next_line returned true }

  // Nothing after a refused line is replayed, and the line itself leaves the replay as it was.
  claim before replay_line(_, _, _) { not (replay_line failed _) and not (next_line failed _) }

  // A refusal has what came before its line, if there's anything to give.
  claim if fails Refusal { problem, partial } { is_right_partial(problem, partial) }

  stamp = stamp_of(folder, name)
  var replay = Replay()
  read_problem = read_into(edit replay, folder, name, max_line_bytes)
  prove replay.has_events == (Replay.record.calls.size > 0)
  has_changed = not is_failure_to_open(read_problem) and stamp_of(folder, name) != stamp
  if problem_to_report(has_changed, read_problem, replay.has_events) is some(problem) {
    fail Refusal { problem, partial: partial_for(problem, replay) }
  }

  replay.finish()
}

// Ranks the reasons to refuse a file, with the highest first. A change is at the top because it can
// look like a bad line, or a read that failed. Only a failed look at the file's stamp outranks it,
// since that leaves no way to tell.
table problem_to_report(has_changed: Bool, read_problem: Problem?, has_events: Bool) -> Problem? {
  true  | _             | _     => :changed
  false | some(problem) | _     => problem
  false | none          | false => :no_events
  false | none          | true  => none
}

// What couldn't be opened wasn't being read, so it doesn't matter if it changed. A subfolder that's
// being recorded to is still no trace. A missing file doesn't count, since it may have been removed
// after the first look.
fn is_failure_to_open(read_problem: Problem?) -> Bool {
  read_problem is some(:unreadable(io.Error { reason: :is_folder | :not_file | :denied, .. }))
}

// Returns what came before the line that a problem names, if it names one.
fn partial_for(problem: Problem, take replay: Replay) -> Partial? {
  refused_line = match problem {
    :malformed(bad) => bad.line
    :cut_off(line) => line
    :unreadable(_) | :no_events | :changed => return none
  }

  // A timeline of no events would pass for a bus that had no trouble.
  if not replay.has_events { return none }
  Partial { refused_line, timeline: replay.finish() }
}

type Stamp { size: Int, modified: FileTime }

// Returns none if there's no such file. A handle doesn't follow a link here, so a link's stamp is
// its own.
fn stamp_of(folder: grants.Readable, name: Str) -> Stamp? fails Refusal {
  found = folder.stat(name) catch error { fail Refusal { problem: :unreadable(error) } }
  found.map(stat => Stamp { size: stat.size, modified: stat.modified })
}

// Reads a file into a replay, and returns the problem that stopped it short, if there was one. The
// replay then has the lines that came before.
fn read_into(
  edit replay: Replay,
  folder: grants.Readable,
  name: Str,
  max_line_bytes: Size,
) -> Problem? {
  var lines = streams.LineReader.new_fail_fast(max_line_bytes), pending = List<u8>()
  {
    folder.read_with(name, chunk => {
      pending.extend(chunk)
      replay_pending(edit replay, edit lines, edit pending, ended: false)
    })

    replay_pending(edit replay, edit lines, edit pending, ended: true)
  } catch e {
    return match e {
      io.Error(error) => :unreadable(error)
      BadLine(bad) => :malformed(bad)
      UnfinishedLine(last) => :cut_off(last.number)
      streams.LineTooLong(long) =>
        :malformed(BadLine { line: long.number, mistake: :too_long(max_line_bytes) })
    }
  }

  none
}

// Replays the whole lines that have been read so far.
fn replay_pending(
  edit replay: Replay,
  edit lines: streams.LineReader,
  edit pending: List<u8>,
  ended: Bool,
) {
  claim fails == (replay_line failed _ or next_line failed _)
  claim replay.has_events == ((old replay).has_events or Replay.record.calls.size > 0)

  while next_line(edit lines, edit pending, ended) {
    replay_line(edit replay, lines.line(), lines.number)
  }
}

type UnfinishedLine { number: Size }

// Moves to the next whole line, if there is one yet. One with no line feed is refused whatever it
// holds, since the start of a line can look like a good line that says something else.
fn next_line(edit lines: streams.LineReader, edit pending: List<u8>, ended: Bool) -> Bool
    fails streams.LineTooLong | UnfinishedLine {
  claim if succeeds and result { lines.line_with_ending().ends_with("\n") }

  if not lines.next_from_buffer(edit pending, ended) { return false }
  if not lines.line_with_ending().ends_with("\n") { fail UnfinishedLine { number: lines.number } }
  true
}

spec fn has_read_every_line() -> Bool {
  grants.Readable.read_with returned _ and not (replay_line failed _) and not (next_line failed _)
}

spec fn has_looked_since_reading(name: Str) -> Bool {
  (after grants.Readable.read_with(_, _, _) returned _ { grants.Readable.stat(_, name) returned _ })
    and (after grants.Readable.read_with(_, _, _) failed _ {
      grants.Readable.stat(_, name) returned _
    })
}

spec fn has_seen_a_change() -> Bool {
  any grants.Readable.stat(_, _) returned one {
    any grants.Readable.stat(_, _) returned other {
      one?.size != other?.size or one?.modified != other?.modified
    }
  }
}

// What came before is given exactly when a line was refused after an event, so a disk's failure has
// none. It's under that line's number, and its outages are as sound as any timeline's.
spec fn is_right_partial(problem: Problem, partial: Partial?) -> Bool {
  if partial is some(given) {
    refused_line_of(problem) == given.refused_line
      and Replay.record.calls.size > 0
      and explains_outages(given.timeline)
      and last Replay.finish returned finished
      and identical(finished, given.timeline)
  } else {
    refused_line_of(problem) is none or Replay.record.calls.size == 0
  }
}

// partial_for mustn't share this, or one slip could change both the code and its claim.
spec fn refused_line_of(problem: Problem) -> Size? {
  match problem {
    :malformed(bad) => bad.line
    :cut_off(line) => line
    :unreadable(_) | :no_events | :changed => none
  }
}
