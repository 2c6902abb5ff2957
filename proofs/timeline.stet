// Steps toward the claims in timeline.stet.
part of timeline

// The names that were new have joined as new nodes, the bus-off ones have conflicts, and that's
// all.
spec fn Timeline.has_noticed(self, before: Timeline, line: Size, named: [Text]) -> Bool {
  identical(@changes, before.changes)
    and @nodes.keys() == before.nodes.keys() + named.filter(name => not before.nodes.has(name))
    and (every name: Text {
      @nodes.has(name) == (named.has(name) or before.nodes.has(name))
    })
    and (every name: Text {
      known_or_new(@nodes, name) == known_or_new(before.nodes, name)
    })
    and @conflicts == before.conflicts + conflicts_among(named, before.nodes, line)
}

proof fn noticing_adds_up(
  first: Timeline,
  middle: Timeline,
  last: Timeline,
  line: Size,
  done: [Text],
  name: Text,
) {
  require middle.has_noticed(first, line, done), last.has_noticed(middle, line, [name])
  require not done.has(name)

  claim last.has_noticed(first, line, done + [name])
}

proof fn one_more_name(sender: Text, listed: [Text], at: Int) {
  require 0 <= at < listed.size

  claim identical(
    sender_and_others(sender, listed[..at + 1]),
    if listed[at] == sender {
      sender_and_others(sender, listed[..at])
    } else {
      sender_and_others(sender, listed[..at]) + [listed[at]]
    },
  )
}

// Taking a whole stretch at once counts the same runs as going bit by bit.
proof fn runs_after_recessive(seen: [Level], bits: Int) {
  require bits >= 0

  claim trailing_recessive(seen + stretch(:recessive, bits)) == trailing_recessive(seen) + bits
  claim complete_runs(seen + stretch(:recessive, bits))
    == complete_runs(seen) + (trailing_recessive(seen) % 11 + bits) / 11

  if bits > 0 { runs_after_recessive(seen, bits - 1) }
}

proof fn runs_after_dominant(seen: [Level], bits: Int) {
  claim trailing_recessive(seen + stretch(:dominant, bits))
    == if bits > 0 { 0 } else { trailing_recessive(seen) }
  claim complete_runs(seen + stretch(:dominant, bits)) == complete_runs(seen)

  if bits > 0 { runs_after_dominant(seen, bits - 1) }
}

proof fn runs_after_level(seen: [Level], level: Level) {
  claim trailing_recessive(seen + [level])
    == if level == :recessive { trailing_recessive(seen) + 1 } else { 0 }
  claim complete_runs(seen + [level])
    == complete_runs(seen) + Int(level == :recessive and (trailing_recessive(seen) + 1) % 11 == 0)
}

proof fn runs_after_event(seen: [Level], event: Event) {
  spec all = seen + levels_of(event)

  claim match event {
    :frame(_) => complete_runs(all) == complete_runs(seen) and trailing_recessive(all) == 0
    :recessive(bits) => trailing_recessive(all) == trailing_recessive(seen) + bits
      and complete_runs(all) == complete_runs(seen) + (trailing_recessive(seen) % 11 + bits) / 11
    :dominant(bits) => complete_runs(all) == complete_runs(seen)
      and trailing_recessive(all) == if bits > 0 { 0 } else { trailing_recessive(seen) }
  }

  match event {
    :frame(_) => runs_after_level(seen, :dominant)
    :recessive(bits) => runs_after_recessive(seen, bits)
    :dominant(bits) => runs_after_dominant(seen, bits)
  }
}

// A node that's still unnamed has only had successes, which leave it as good as new.
proof fn one_more_event(before: Timeline, after: Timeline, past: [Event], event: Event) {
  require every name, _ in before.nodes { after.nodes.has(name) }
  require if event is :frame(frame) {
    after.nodes.has(frame.sender) and every name in frame.errors_at { after.nodes.has(name) }
  }

  require every name, node in after.nodes {
    follows_rules(known_or_new(before.nodes, name), node, name, event)
  }

  claim if before.is_replay_of(past) { after.is_replay_of(past + [event]) }
}

proof fn recovery_bit_is_right(node: Node, expected: Expected) {
  claim if agrees(node, expected) and node.bits_to_recover() is some(bit) {
    ends_128th_run(expected.seen, bit)
  }

  if node.bits_to_recover() is some(bit) { runs_after_recessive(expected.seen, bit - 1) }
}
