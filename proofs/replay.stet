// Steps toward the claims in replay.stet.
part of replay

// Where an event takes the transmit counter of a node that's on the bus.
spec fn moved(counter: Int, name: Str, event: Event) -> Int {
  :frame(frame) = event else return counter
  if name != frame.sender { return counter }
  if frame.errors_at.has(name) { counter + 8 } else { max(counter - 1, 0) }
}

spec fn is_move(before: Node, after: Node, name: Str, event: Event) -> Bool {
  if before.is_bus_off() {
    after.is_bus_off() or after.transmit_errors == 0
  } else {
    after.transmit_errors == moved(before.transmit_errors, name, event)
  }
}

proof fn counters_move(before: Timeline, after: Timeline, past: [Event], event: Event) {
  require before.is_replay_of(past), after.is_replay_of(past + [event])

  claim every name: Text {
    is_move(known_or_new(before.nodes, name), known_or_new(after.nodes, name), name, event)
  }
}

// A node that has one of these changes is away if it's now bus-off, and has then given up its
// tally. Nothing else is touched.
spec fn has_followed(
  log: OutageLog,
  climbs: Climbs,
  old_log: OutageLog,
  old_climbs: Climbs,
  changes: [Change],
  nodes: Map<Text, Node>,
  name: Str,
) -> Bool {
  if changes.count(change => change.node == name) == 0 {
    log.is_away(name) == old_log.is_away(name) and climbs.counter(name) == old_climbs.counter(name)
  } else {
    log.is_away(name) == known_or_new(nodes, name).is_bus_off()
      and climbs.counter(name) == if log.is_away(name) { 0 } else { old_climbs.counter(name) }
  }
}
