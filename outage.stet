// What a caller is told about each time that a node went bus-off.
import ./climb { Climb }
import ./wording

pub data Outage {
  node: Text,
  line: Size,  // where it went bus-off
  climb: Climb,
  away: TimeAway = TimeAway {},
}

Outage is Shown {
  fn text(self) -> Text { wording.describe_outage(self) }
}

// The time after a bus-off, and before the node's recovery or the end of the trace.
pub data TimeAway {
  recovery_line: Size? = none,  // none if the trace ended first
  frames: Int = 0,              // whoever sent them
  conflicts: Int = 0,           // only the node's own
}

// The outages so far. Those that haven't ended are still counting their time away.
internal type OutageLog {
  internal readonly outages: List<Outage> = [],
  ongoing: Map<Text, Size> = Map(),  // each bus-off node's position in `outages`
}

internal fn OutageLog.new() -> OutageLog { OutageLog {} }

internal fn OutageLog.is_away(self, node: Str) -> Bool { @ongoing.has(node) }

internal fn OutageLog.begin(edit self, node: Str, line: Size, take climb: Climb) {
  @ongoing[node] = @outages.size
  @outages.push(Outage { node, line, climb })
}

internal fn OutageLog.end(edit self, node: Str, line: Size) {
  at = @ongoing.swap_remove(node) else panic("only a bus-off node recovers")
  time_away(edit @outages, at).recovery_line = line
}

internal fn OutageLog.count_frame(edit self) {
  for _, at in @ongoing { time_away(edit @outages, at).frames += 1 }
}

internal fn OutageLog.count_conflict(edit self, node: Str) {
  at = @ongoing.get(node) else panic("only a bus-off node has a conflict")
  time_away(edit @outages, at).conflicts += 1
}

internal fn OutageLog.into_outages(take self) -> List<Outage> { @outages }

fn time_away(edit outages: [Outage], at: Size) -> edit TimeAway {
  edit outage = outages.get(at) else panic("an outage is never removed")
  outage.away
}
