// What a caller is told about each time that a node went bus-off.
import ./climb { Climb, counter_after }
import ./wording

pub data Outage {
  node: Text,
  line: Size,  // where it went bus-off
  climb: Climb,
  away: TimeAway = TimeAway {},
}

Outage is Shown {
  fn text(self) -> Text { wording.describe_outage(self) }
}

// The time after a bus-off, and before the node's recovery or the end of the trace.
pub data TimeAway {
  recovery_line: Size? = none,  // none if the trace ended first
  frames: Int = 0,              // whoever sent them
  conflicts: Int = 0,           // only the node's own
}

// The outages so far. Those that haven't ended are still counting their time away.
internal type OutageLog {
  internal readonly outages: List<Outage> = [],
  ongoing: Map<Text, Size> = Map(),  // each bus-off node's position in `outages`
}
  claim every node, at in @ongoing { at < @outages.size and @outages[at].node == node }
  claim every at, outage in @outages {
    (outage.away.recovery_line is none) == (@ongoing.get(outage.node) == at)
  }

  claim every outage in @outages { outage.climb.identifiers_add_up() }

internal fn OutageLog.new() -> OutageLog { OutageLog {} }

internal fn OutageLog.is_away(self, node: Str) -> Bool { @ongoing.has(node) }

internal fn OutageLog.begin(edit self, node: Str, line: Size, take climb: Climb) {
  proved require not @is_away(node) and climb.identifiers_add_up()

  spec counter = counter_after((old climb).sends, (old climb).failed_sends)
  claim absences_of(@outages) == absences_of(old @outages) + [Absence { node, line, counter }]
  claim every name: Text { @is_away(name) == (name == node or (old self).is_away(name)) }

  @ongoing[node] = @outages.size
  @outages.push(Outage { node, line, climb })
}

internal fn OutageLog.end(edit self, node: Str, line: Size) {
  claim absences_of(@outages) == after_recovery(absences_of(old @outages), node, line)
  claim every name: Text {
    @is_away(name) == (name != node and (old self).is_away(name))
  }

  at = @ongoing.swap_remove(node) else panic("only a bus-off node recovers")
  @outages[at].away.recovery_line = line
}

internal fn OutageLog.count_frame(edit self) {
  claim @has_same_absences(old self)

  for _, at in @ongoing { @outages[at].away.frames += 1 }
}

internal fn OutageLog.count_conflict(edit self, node: Str) {
  claim @has_same_absences(old self)

  at = @ongoing.get(node) else panic("only a bus-off node has a conflict")
  @outages[at].away.conflicts += 1
}

internal fn OutageLog.into_outages(take self) -> List<Outage> { @outages }

// What an outage and a timeline's changes both say about one bus-off. `counter` is the transmit
// counter that the node went bus-off with.
internal spec data Absence { node: Text, line: Size, counter: Int, recovery_line: Size? = none }

internal spec fn absences_of(outages: [Outage]) -> [Absence] {
  outages.map(outage => Absence {
    node: outage.node,
    line: outage.line,
    counter: counter_after(outage.climb.sends, outage.climb.failed_sends),
    recovery_line: outage.away.recovery_line,
  })
}

internal spec fn after_recovery(absences: [Absence], node: Str, line: Size) -> [Absence] {
  absences.map(each => {
    if each.node == node and each.recovery_line is none {
      Absence { ..each, recovery_line: line }
    } else {
      each
    }
  })
}

internal spec fn OutageLog.has_same_absences(self, before: OutageLog) -> Bool {
  absences_of(@outages) == absences_of(before.outages) and identical(@ongoing, before.ongoing)
}
