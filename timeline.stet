// Shows each event of a trace to every node, and keeps the changes of state that follow.
import ./node { Node, Outcome, State }
import ./outage { Outage }
import ./rules {
  Expected, Level, complete_runs, ends_128th_run, expected_node, levels_of, stretch,
  trailing_recessive,
}
import ./trace { Event, Frame }
import ./wording

part proofs/timeline

// No frame causes a recovery. Its number says which of the line's bits, counting from 1, completed
// the 128th run.
pub type Cause = frame(Frozen<Frame>) | recovery(Int)

// The counters are as the change left them.
pub data Change {
  line: Size,
  node: Text,
  from: State,
  to: State,
  transmit_errors: Int,
  receive_errors: Int,
  cause: Cause,
}

// The trace has this node sending a frame, or seeing an error in one, while it should be bus-off.
// Either the node breaks the rules, or the recorder missed something.
pub data Conflict { line: Size, node: Text }

pub type Timeline {
  pub readonly changes: List<Change> = [],  // oldest first
  pub readonly conflicts: List<Conflict> = [],
  pub readonly nodes: Map<Text, Node> = Map(),  // each node as the trace left it
  pub readonly outages: List<Outage> = [],      // one for each change to bus-off, in the same order
}
  // No node goes quiet without an explanation: each is in the state that its latest change gave it.
  claim every name, node in @nodes { node.state() == latest_state(@changes, name) }
  claim every change in @changes { @nodes.has(change.node) }

Timeline is Equal

Timeline is Shown {
  fn text(self) -> Text { wording.describe(self) }
}

internal fn Timeline.new() -> Timeline {
  claim result.is_replay_of([])
  claim result.nodes.is_empty() and result.changes.is_empty() and result.conflicts.is_empty()

  Timeline {}
}

internal fn Timeline.with_outages(take self, take outages: List<Outage>) -> Timeline {
  Timeline { ..self, outages }
}

internal fn Timeline.record(edit self, line: Size, event: Event) {
  spec earlier = (old @changes).size
  spec named = if event is :frame(frame) { names_in(frame) } else { [] }

  // The event reaches every node, even one that it's the first to name. Nodes stay in the order
  // that they were first named.
  claim @nodes.keys() == (old @nodes).keys() + named.filter(name => not (old @nodes).has(name))
  claim every name, node in @nodes {
    node == node_after(known_or_new(old @nodes, name), name, event)
  }

  // The past stays as it was, and is followed by just what the event caused.
  claim @changes.size >= earlier and identical(@changes[..earlier], old @changes)
  claim are_changes_between(@changes[earlier..], old @nodes, @nodes, line, event)
  claim are_in_order(@changes[earlier..], @nodes)

  // Whatever came before, the nodes keep to the rules.
  claim every past: List<Event> {
    if (old self).is_replay_of(past) { @is_replay_of(past + [event]) }
  } by {
    one_more_event(old self, self, past, event)
  }

  // A recovery has the very bit that completed its node's 128th run.
  claim every past: List<Event> {
    every change in @changes[earlier..] {
      if (old self).is_replay_of(past) and change.cause is :recovery(bit) {
        ends_128th_run(expected_node(change.node, past).seen, bit)
      }
    }
  } by {
    recovery_bit_is_right(known_or_new(old @nodes, change.node), expected_node(change.node, past))
  }

  // An idle bus never leaves a node stranded, and no node is silenced for another's fault.
  claim if event is :recessive(bits) and bits >= 1408 {
    every _, node in @nodes { not node.is_bus_off() }
  }

  claim every name, node in @nodes {
    if node.is_bus_off() and not known_or_new(old @nodes, name).is_bus_off() {
      is_transmit_error(event, name)
    }
  }

  // A node has a conflict exactly when a frame names it while it's bus-off.
  claim @conflicts == old @conflicts + conflicts_among(named, old @nodes, line)

  if event is :frame(frame) { @notice_all(line, frame) }
  @changes.append(advance(edit @nodes, line, event))
  prove every name, _ in old @nodes { @nodes.has(name) }
  prove every name, node in @nodes {
    follows_rules(known_or_new(old @nodes, name), node, name, event)
  }
}

fn Timeline.notice_all(edit self, line: Size, frame: Frame) {
  claim @has_noticed(old self, line, names_in(frame))
  claim @nodes.has(frame.sender) and every name in frame.errors_at { @nodes.has(name) }

  spec listed = frame.errors_at.keys()
  @notice(line, frame.sender)
  for at in 0..frame.errors_at.size {
    invariant @has_noticed(old self, line, sender_and_others(frame.sender, listed[..at]))

    name = frame.errors_at.key_at(at)
    spec done = sender_and_others(frame.sender, listed[..at])
    proof one_more_name(frame.sender, listed, at)
    if name != frame.sender {
      spec middle = self
      @notice(line, name)
      proof noticing_adds_up(old self, middle, self, line, done, listed[at])
    }
  }
}

// Handles a node that a frame names. A new one can join this late, since the successes that it has
// had so far would have left its counters at zero.
fn Timeline.notice(edit self, line: Size, name: Str) {
  claim @has_noticed(old self, line, [name])

  if @nodes.get_or_insert(name, Node()).is_bus_off() {
    @conflicts.push(Conflict { line, node: name })
  }
}

// Shows an event to each node, and returns the changes that it caused, in the order they happened.
fn advance(edit nodes: Map<Text, Node>, line: Size, event: Event) -> List<Change> {
  claim nodes.keys() == (old nodes).keys()
  claim every name, node in old nodes { nodes.get(name) == node_after(node, name, event) }
  claim every name, node in old nodes { follows_rules(node, nodes[name], name, event) }
  claim every name, node in old nodes {
    if nodes[name].is_bus_off() and not node.is_bus_off() { is_transmit_error(event, name) }
  }

  claim are_changes_between(result, old nodes, nodes, line, event)
  claim are_in_order(result, old nodes)

  var changes = List<Change>()
  for name, edit node in nodes {
    invariant every change in changes {
      (old nodes).get(change.node) is some(before)
        and change.line == line
        and change.describes(before, node_after(before, change.node, event), event)
    }

    invariant every change in changes {
      (old nodes).has(change.node) and not _rest.has(change.node)
    }

    invariant every j in 0..changes.size {
      every i in 0..j {
        rank(old nodes, changes[i].node) < rank(old nodes, changes[j].node)
      }
    }

    after = node_after(node, name, event)
    if after.state() != node.state() {
      changes.push(Change {
        line,
        node: name,
        from: node.state(),
        to: after.state(),
        transmit_errors: after.transmit_errors,
        receive_errors: after.receive_errors,
        cause: cause_of_change(node, event),
      })
    }

    node = after
  }

  // Nodes can recover at different bits of one stretch.
  changes.sort_by(change => change.bit())
  changes
}

fn node_after(node: Node, name: Str, event: Event) -> Node {
  claim follows_rules(node, result, name, event) by {
    prove every expected: Expected {
      if agrees(node, expected) { agrees(result, expected.after(name, event)) }
    } by {
      runs_after_event(expected.seen, event)
    }
  }

  // Nothing but a frame that it sent, with an error of its own, silences a node.
  claim if result.is_bus_off() and not node.is_bus_off() { is_transmit_error(event, name) }

  match event {
    :frame(frame) => node.after_frame(outcome_for(name, frame))
    :recessive(bits) => node.after_recessive(bits)
    :dominant(bits) => if bits > 0 { node.after_dominant() } else { node }
  }
}

fn outcome_for(name: Str, frame: Frame) -> Outcome {
  claim (result is :transmitted | :transmit_error) == (name == frame.sender)
  claim (result is :transmit_error | :receive_error) == frame.errors_at.has(name)

  outcome(is_sender: name == frame.sender, had_error: frame.errors_at.has(name))
}

table outcome(is_sender: Bool, had_error: Bool) -> Outcome {
  true  | true  => :transmit_error
  true  | false => :transmitted
  false | true  => :receive_error
  false | false => :received
}

fn cause_of_change(before: Node, event: Event) -> Cause {
  if event is :frame(frame) { return :frame(frame) }
  :recovery(before.bits_to_recover() else panic("bits only change the state of a bus-off node"))
}

// Where in its line the change happened.
fn Change.bit(self) -> Int {
  claim if @cause is :recovery(bit) { result == bit } else { result == 0 }

  match @cause {
    :frame(_) => 0
    :recovery(bit) => bit
  }
}

// The nodes that a frame names, each once and in the order of its line.
spec fn names_in(frame: Frame) -> [Text] { sender_and_others(frame.sender, frame.errors_at.keys()) }

spec fn sender_and_others(sender: Text, listed: [Text]) -> [Text] {
  [sender] + listed.filter(name => name != sender)
}

// Each node is just as the rules say after these events, even if they named it late or not at all.
internal spec fn Timeline.is_replay_of(self, events: [Event]) -> Bool {
  every name: Text {
    agrees(known_or_new(@nodes, name), expected_node(name, events))
  }
}

spec fn follows_rules(before: Node, after: Node, name: Str, event: Event) -> Bool {
  opaque
  every expected: Expected {
    if agrees(before, expected) { agrees(after, expected.after(name, event)) }
  }
}

spec fn agrees(node: Node, expected: Expected) -> Bool {
  node.transmit_errors == expected.transmit
    and node.receive_errors == expected.receive
    and node.recessive_runs == complete_runs(expected.seen)
    and node.recessive_bits == trailing_recessive(expected.seen) % 11
}

spec fn is_transmit_error(event: Event, name: Str) -> Bool {
  event is :frame(frame) and frame.sender == name and frame.errors_at.has(name)
}

internal spec fn known_or_new(nodes: Map<Text, Node>, name: Str) -> Node {
  nodes.get(name) else Node()
}

spec fn conflicts_among(named: [Text], nodes: Map<Text, Node>, line: Size) -> [Conflict] {
  named
    .filter(name => known_or_new(nodes, name).is_bus_off())
    .map(name => Conflict { line, node: name })
}

// A node has one entry if its state changed, and none if it didn't.
spec fn are_changes_between(
  changes: [Change],
  before: Map<Text, Node>,
  after: Map<Text, Node>,
  line: Size,
  event: Event,
) -> Bool {
  (every name, node in after {
    changes.count(change => change.node == name)
      == Int(node.state() != known_or_new(before, name).state())
  })
    and (every change in changes {
      after.get(change.node) is some(node)
        and change.line == line
        and change.describes(known_or_new(before, change.node), node, event)
    })
}

spec fn rank(nodes: Map<Text, Node>, name: Str) -> Int { nodes.position(name) else nodes.size }

// One line's changes go by their bits, and those at the same bit by the order of the nodes.
spec fn are_in_order(changes: [Change], nodes: Map<Text, Node>) -> Bool {
  every i in 1..changes.size {
    changes[i - 1].bit() < changes[i].bit()
      or (changes[i - 1].bit() == changes[i].bit()
        and rank(nodes, changes[i - 1].node) < rank(nodes, changes[i].node))
  }
}

spec fn Change.describes(self, before: Node, after: Node, event: Event) -> Bool {
  @from == before.state()
    and @to == after.state()
    and @transmit_errors == after.transmit_errors
    and @receive_errors == after.receive_errors
    and match @cause {
      :frame(frame) => event is :frame(recorded) and identical(frame, recorded)
      :recovery(bit) =>
        event is :recessive(bits) and before.bits_to_recover() == bit and bit <= bits
    }
}

spec fn latest_state(changes: [Change], name: Str) -> State {
  changes.last_where(change => change.node == name)?.to else :error_active
}
