// Puts a timeline, or one of its outages, into words.
import ./climb { Climb, Identifier, Witness }
import ./node { Node, runs_to_recover }
import ./outage { Outage, TimeAway }
import ./timeline { Cause, Change, Conflict, Timeline }

const most_identifiers_printed = 10

// Returns a line for each change and conflict, in the trace's order, and then one for each node.
internal fn describe(timeline: Timeline) -> Text {
  var entries = timeline.conflicts.map(conflict => (conflict.line, describe_conflict(conflict)))
  entries.append(timeline.changes.map(change => (change.line, describe_change(change))))
  entries.sort_by(entry => entry.0)

  var text = ""
  for (line, entry) in entries { text.add("line {line}: {entry}\n") }
  for name, node in timeline.nodes { text.add("at the end: {name} is {describe_node(node)}\n") }
  text
}

fn describe_conflict(conflict: Conflict) -> Text {
  "conflict: {conflict.node} takes part in a frame while bus-off"
}

fn describe_change(change: Change) -> Text {
  counters = describe_counters(change.transmit_errors, change.receive_errors)
  cause = describe_cause(change.cause)
  "{change.node} {change.from.title} -> {change.to.title} {counters} {cause}"
}

fn describe_cause(cause: Cause) -> Text {
  match cause {
    :frame(frame) => {
      text = "on frame {frame.content} from {frame.sender}"
      if frame.errors_at.is_empty() { return text }
      "{text}, with errors at {frame.errors_at.keys().join(", ")}"
    }
    :recovery(bit) => "on recessive run {runs_to_recover}, which ends at this line's bit {bit}"
  }
}

fn describe_node(node: Node) -> Text {
  text = "{node.state().title} {describe_counters(node.transmit_errors, node.receive_errors)}"
  if not node.is_bus_off() { return text }
  "{text}, and has seen {node.recessive_runs} of {runs_to_recover} recessive runs"
}

fn describe_counters(transmit: Int, receive: Int) -> Text { "(tx {transmit}, rx {receive})" }

// Returns five lines.
internal fn describe_outage(outage: Outage) -> Text {
  """
    line {outage.line}: {outage.node} went bus-off
      climb: {describe_climb(outage.climb)}
      identifiers: {describe_identifiers(outage.climb.identifiers)}
      witnesses: {describe_witnesses(outage.climb.witnesses)}
      away: {describe_time_away(outage.away)}

    """
}

fn describe_climb(climb: Climb) -> Text {
  failures = "{climb.failed_sends} of {climb.sends} sends failed"
  "from line {climb.first_line}, {failures}, {climb.unwitnessed_sends} with no witness"
}

fn describe_identifiers(identifiers: [Identifier]) -> Text {
  printed = identifiers.first_items(most_identifiers_printed)
  text = printed.map(each => "{each.name} ({each.failed_sends} of {each.sends})").join(", ")
  if printed.size == identifiers.size { return text }
  "{text}, and {identifiers.size - printed.size} more"
}

fn describe_witnesses(witnesses: [Witness]) -> Text {
  if witnesses.is_empty() { return "none" }
  witnesses.map(witness => "{witness.node} ({witness.failed_sends})").join(", ")
}

fn describe_time_away(away: TimeAway) -> Text {
  end = if away.recovery_line is some(line) { "until line {line}" } else { "to the end" }
  "{end} (frames {away.frames}, conflicts {away.conflicts})"
}
