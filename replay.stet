// A replay that's under way. It adds each event to the timeline, and follows the outages.
import ./climb { Climbs }
import ./node { Node }
import ./outage { Absence, OutageLog, absences_of, after_recovery }
import ./timeline { Change, Conflict, Timeline, known_or_new }
import ./trace { BadLine, Event }

part proofs/replay

// What's only needed along the way stays out of the timeline, since callers keep and compare those.
internal type Replay {
  internal readonly timeline: Timeline,
  internal readonly has_events: Bool = false,  // the timeline can't say, as idle bits leave no mark
  climbs: Climbs,
  log: OutageLog,
  history: ProofOnly<List<Event>> = proof_only([]),
}
  claim @timeline.is_replay_of(@history)
  claim @has_events == (@history.size > 0)
  claim absences_of(@log.outages) == absences_in(@timeline.changes)
  claim every name: Text {
    is_in_step(@log, @climbs, name, known_or_new(@timeline.nodes, name))
  }

internal fn Replay.new() -> Replay {
  claim result.timeline.is_replay_of([]) and not result.has_events

  Replay { timeline: Timeline(), climbs: Climbs(), log: OutageLog() }
}

internal fn Replay.record(edit self, line: Size, event: Event) {
  // The timeline gets each event once, just as it came.
  claim Timeline.record.calls.size == 1
  claim before Timeline.record(_, number, given) { number == line and identical(given, event) }
  claim every past: List<Event> {
    if (old @timeline).is_replay_of(past) { @timeline.is_replay_of(past + [event]) }
  }

  claim @has_events

  earlier_changes = @timeline.changes.size
  earlier_conflicts = @timeline.conflicts.size
  @timeline.record(line, event)
  @has_events = true
  @history = proof_only(@history + [event])
  proof counters_move(old @timeline, @timeline, old @history, event)

  // This comes before the changes, since the frame that silences a node is part of its climb, and
  // not of its time away.
  count_event(edit @log, edit @climbs, line, event, @timeline.nodes)
  count_conflicts(edit @log, @timeline.conflicts, earlier_conflicts)

  prove every name: Text {
    @log.is_away(name) == known_or_new(old @timeline.nodes, name).is_bus_off()
  }

  prove every name: Text {
    @climbs.counter(name)
      == if @log.is_away(name) { 0 } else { known_or_new(@timeline.nodes, name).transmit_errors }
  }

  follow_changes(edit @log, edit @climbs, @timeline.changes, earlier_changes, @timeline.nodes)
}

internal fn Replay.finish(take self) -> Timeline {
  claim explains_outages(result)
  claim identical(result.changes, old @timeline.changes)
    and identical(result.conflicts, old @timeline.conflicts)
    and identical(result.nodes, old @timeline.nodes)

  @timeline.with_outages(@log.into_outages())
}

// Replays the event on a line, if it has one.
internal fn replay_line(edit replay: Replay, bytes: [u8], line: Size) fails BadLine {
  claim before trace.parse_line(parsed, number) { parsed == bytes and number == line }
  claim before Replay.record(_, number, event) {
    number == line and last trace.parse_line returned some(parsed) and identical(parsed, event)
  }

  claim trace.parse_line.calls.size == 1
  claim fails == (trace.parse_line failed _)
  claim if fails { identical(replay, old replay) }
  claim Replay.record.calls.size == Int(trace.parse_line returned some(_))
  claim every past: List<Event> {
    if succeeds and (old replay).timeline.is_replay_of(past) {
      replay.timeline.is_replay_of(past + event_on(bytes, line))
    }
  }

  if trace.parse_line(bytes, line) is some(event) { replay.record(line, event) }
}

// Counts a frame toward its sender's climb, and toward the time away of each node that's bus-off.
fn count_event(
  edit log: OutageLog,
  edit climbs: Climbs,
  line: Size,
  event: Event,
  nodes: Map<Text, Node>,
) {
  proved require every name: Text {
    log.is_away(name)
      or known_or_new(nodes, name).transmit_errors == moved(climbs.counter(name), name, event)
  }

  claim log.has_same_absences(old log)
  claim every name: Text {
    climbs.counter(name)
      == if log.is_away(name) {
        (old climbs).counter(name)
      } else {
        known_or_new(nodes, name).transmit_errors
      }
  }

  :frame(frame) = event else return
  if not log.is_away(frame.sender) { climbs.count_send(line, frame, nodes) }
  log.count_frame()
}

// Counts each conflict from this position on.
fn count_conflicts(edit log: OutageLog, conflicts: [Conflict], start: Size) {
  claim log.has_same_absences(old log)

  for at in start..conflicts.size { log.count_conflict(conflicts[at].node) }
}

// Begins or ends an outage for each change, from this position on, that's to or from bus-off.
fn follow_changes(
  edit log: OutageLog,
  edit climbs: Climbs,
  changes: [Change],
  start: Size,
  nodes: Map<Text, Node>,
) {
  proved require start <= changes.size and absences_of(log.outages) == absences_in(changes[..start])
  proved require every name: Text { changes[start..].count(change => change.node == name) <= 1 }
  proved require every change in changes[start..] {
    change.from != change.to
      and (change.from == :bus_off) == log.is_away(change.node)
      and (change.to == :bus_off) == known_or_new(nodes, change.node).is_bus_off()
      and (change.to != :bus_off or change.transmit_errors == climbs.counter(change.node))
  }

  claim absences_of(log.outages) == absences_in(changes)
  claim every name: Text {
    has_followed(log, climbs, old log, old climbs, changes[start..], nodes, name)
  }

  for at in start..changes.size {
    invariant absences_of(log.outages) == absences_in(changes[..at])
    invariant every name: Text {
      has_followed(log, climbs, old log, old climbs, changes[start..at], nodes, name)
    }

    change = changes[at]
    prove changes[start..at].count(each => each.node == change.node) == 0
    if change.to == :bus_off {
      log.begin(change.node, change.line, climbs.finish(change.node, nodes))
    } else if change.from == :bus_off {
      log.end(change.node, change.line)
    }
  }
}

// Each change to bus-off has one outage, and there are no others. An outage has that change's node
// and line, and the line of the node's next recovery. Its sends add up to the transmit counter that
// the change left, and its identifiers add up to its sends.
internal spec fn explains_outages(timeline: Timeline) -> Bool {
  absences_of(timeline.outages) == absences_in(timeline.changes)
    and (every outage in timeline.outages { outage.climb.identifiers_add_up() })
}

spec fn absences_in(changes: [Change]) -> [Absence] {
  last = changes.last() else return []
  earlier = absences_in(changes[..changes.size - 1])
  if last.to == :bus_off {
    earlier + [Absence { node: last.node, line: last.line, counter: last.transmit_errors }]
  } else if last.from == :bus_off {
    after_recovery(earlier, last.node, last.line)
  } else {
    earlier
  }
}

// A bus-off node has an outage that hasn't ended. Any other has a tally for its transmit counter.
spec fn is_in_step(log: OutageLog, climbs: Climbs, name: Str, node: Node) -> Bool {
  log.is_away(name) == node.is_bus_off()
    and climbs.counter(name) == if node.is_bus_off() { 0 } else { node.transmit_errors }
}

spec fn event_on(bytes: [u8], line: Size) -> [Event] {
  if trace.parse_line(bytes, line) returns some(event) { [event] } else { [] }
}

internal spec fn events_in(lines: [Str]) -> [Event] {
  claim result.size <= lines.size

  last = lines.last() else return []
  number = Size.of(lines.size) else return []
  events_in(lines[..lines.size - 1]) + event_on(last, number)
}
