// Steps toward the claims in timeline.stet.
part of timeline

// The names that were new have joined as new nodes, the bus-off ones have conflicts, and that's
// all.
spec fn Timeline.has_noticed(self, before: Timeline, line: Size, named: [Text]) -> Bool {
  identical(@changes, before.changes)
    and @nodes.keys() == before.nodes.keys() + named.filter(name => not before.nodes.has(name))
    and (every name: Text {
      @nodes.has(name) == (named.has(name) or before.nodes.has(name))
    })
    and (every name: Text {
      known_or_new(@nodes, name) == known_or_new(before.nodes, name)
    })
    and @conflicts == before.conflicts + conflicts_among(named, before.nodes, line)
}

proof fn noticing_adds_up(
  first: Timeline,
  middle: Timeline,
  last: Timeline,
  line: Size,
  done: [Text],
  name: Text,
) {
  require middle.has_noticed(first, line, done), last.has_noticed(middle, line, [name])
  require not done.has(name)

  claim last.has_noticed(first, line, done + [name])

  filter_join(done, [name], each => not first.nodes.has(each))
  prove middle.nodes.has(name) == first.nodes.has(name)
  prove conflicts_among([name], middle.nodes, line) == conflicts_among([name], first.nodes, line)
  prove conflicts_among(done + [name], first.nodes, line)
    == conflicts_among(done, first.nodes, line) + conflicts_among([name], first.nodes, line)
}

proof fn one_more_name(sender: Text, listed: [Text], at: Int) {
  require 0 <= at < listed.size

  claim identical(
    sender_and_others(sender, listed[..at + 1]),
    if listed[at] == sender {
      sender_and_others(sender, listed[..at])
    } else {
      sender_and_others(sender, listed[..at]) + [listed[at]]
    },
  )
}
