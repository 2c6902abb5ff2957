// A replay that's under way. It adds each event to the timeline, and follows the outages.
import ./climb { Climbs }
import ./node { Node }
import ./outage { OutageLog }
import ./timeline { Change, Timeline }
import ./trace { Event }

// What's only needed along the way stays out of the timeline, since callers keep and compare those.
internal type Replay { internal readonly timeline: Timeline, climbs: Climbs, log: OutageLog }

internal fn Replay.new() -> Replay {
  Replay { timeline: Timeline(), climbs: Climbs(), log: OutageLog() }
}

internal fn Replay.record(edit self, line: Size, event: Event) {
  earlier_changes = @timeline.changes.size
  earlier_conflicts = @timeline.conflicts.size
  @timeline.record(line, event)

  // This comes before the changes, since the frame that silences a node is part of its climb, and
  // not of its time away.
  if event is :frame(frame) {
    if not @log.is_away(frame.sender) { @climbs.count_send(line, frame, @timeline.nodes) }
    @log.count_frame()
  }

  for at in earlier_conflicts..@timeline.conflicts.size {
    @log.count_conflict(@timeline.conflicts[at].node)
  }

  for at in earlier_changes..@timeline.changes.size {
    follow_change(edit @log, edit @climbs, @timeline.changes[at], @timeline.nodes)
  }
}

internal fn Replay.finish(take self) -> Timeline { @timeline.with_outages(@log.into_outages()) }

fn follow_change(edit log: OutageLog, edit climbs: Climbs, change: Change, nodes: Map<Text, Node>) {
  if change.to == :bus_off {
    log.begin(change.node, change.line, climbs.finish(change.node, nodes))
  } else if change.from == :bus_off {
    log.end(change.node, change.line)
  }
}
