// Replays traces of a shared bus, to show why a node went quiet.

pub module

must be proved
must only panic explicitly

import ./node
import ./timeline
import ./trace

pub type Timeline = timeline.Timeline
pub type Change = timeline.Change
pub type Cause = timeline.Cause
pub type Conflict = timeline.Conflict
pub type Node = node.Node
pub type State = node.State
pub type Frame = trace.Frame
pub type BadLine = trace.BadLine
pub type Mistake = trace.Mistake

// Replays a trace that's already in memory. It fails at the first line that can't be read, since
// every counter after that would be a guess.
pub fn replay_text(text: Str) -> Timeline fails BadLine {
  var replayed = Timeline()
  for index, line in text.lines() { replay_line(edit replayed, line, index + 1) }
  replayed
}

fn replay_line(edit replayed: Timeline, bytes: [u8], line: Size) fails BadLine {
  if trace.parse_line(bytes, line) is some(event) { replayed.record(line, event) }
}
