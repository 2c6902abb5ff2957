// Shows each event of a trace to every node, and keeps the changes of state that follow.
import ./node { Node, Outcome, State }
import ./trace { Event, Frame }
import ./wording

// No frame causes a recovery. Its number says which of the line's bits, counting from 1, completed
// the 128th run.
pub type Cause = frame(Frame) | recovery(Int)

// The counters are as the change left them.
pub data Change {
  line: Size,
  node: Text,
  from: State,
  to: State,
  transmit_errors: Int,
  receive_errors: Int,
  cause: Cause,
}

// The trace has this node sending a frame, or seeing an error in one, while it should be bus-off.
// Either the node breaks the rules, or the recorder missed something.
pub data Conflict { line: Size, node: Text }

pub type Timeline {
  pub readonly changes: List<Change> = [],  // oldest first
  pub readonly conflicts: List<Conflict> = [],
  pub readonly nodes: Map<Text, Node> = Map(),  // each node as the trace left it
}
  // No node goes quiet without an explanation: each is in the state that its latest change gave it.
  claim every name, node in @nodes { node.state() == latest_state(@changes, name) }
  claim every change in @changes { @nodes.has(change.node) }

Timeline is Equal

Timeline is Shown {
  fn text(self) -> Text { wording.describe(self) }
}

internal fn Timeline.new() -> Timeline { Timeline {} }

internal fn Timeline.record(edit self, line: Size, event: Event) {
  spec earlier = (old @changes).size

  // The past stays as it was, and is followed by just what the event caused.
  claim @changes.size >= earlier and identical(@changes[..earlier], old @changes)
  claim any advance(_, _, _) returned caused { identical(@changes[earlier..], caused[..]) }
  claim every name, node in old @nodes { @nodes.get(name) == node_after(node, name, event) }

  if event is :frame(frame) {
    @notice(line, frame.sender)
    for name in frame.errors_at {
      invariant every known, node in old @nodes { @nodes.get(known) == node }

      if name != frame.sender { @notice(line, name) }
    }
  }

  @changes.append(advance(edit @nodes, line, event))
}

// Handles a node that a frame names. A new one can join this late, since the successes that it has
// had so far would have left its counters at zero.
fn Timeline.notice(edit self, line: Size, name: Str) {
  if @nodes.get_or_insert(name, Node()).is_bus_off() {
    @conflicts.push(Conflict { line, node: name })
  }
}

// Shows an event to each node, and returns the changes that it caused, in the order they happened.
fn advance(edit nodes: Map<Text, Node>, line: Size, event: Event) -> List<Change> {
  claim every name, _ in nodes { (old nodes).has(name) }
  claim every name, node in old nodes { nodes.get(name) == node_after(node, name, event) }

  // A node gets one entry if its state changed, and none if it didn't.
  claim every name, node in old nodes {
    result.count(change => change.node == name) == Int(nodes[name].state() != node.state())
  }

  claim every change in result {
    (old nodes).get(change.node) is some(before)
      and nodes.get(change.node) is some(after)
      and change.line == line
      and change.describes(before, after, event)
  }

  claim every i in 1..result.size { result[i - 1].bit() <= result[i].bit() }

  var changes = List<Change>()
  for name, edit node in nodes {
    after = node_after(node, name, event)
    if after.state() != node.state() {
      changes.push(Change {
        line,
        node: name,
        from: node.state(),
        to: after.state(),
        transmit_errors: after.transmit_errors,
        receive_errors: after.receive_errors,
        cause: cause_of_change(node, event),
      })
    }

    node = after
  }

  // Nodes can recover at different bits of one stretch.
  changes.sort_by(change => change.bit())
  changes
}

fn node_after(node: Node, name: Str, event: Event) -> Node {
  // Nothing but a frame that it sent, with an error of its own, silences a node.
  claim if result.is_bus_off() and not node.is_bus_off() {
    event is :frame(frame) and frame.sender == name and frame.errors_at.has(name)
  }

  match event {
    :frame(frame) => node.after_frame(outcome_for(name, frame))
    :recessive(bits) => node.after_recessive(bits)
    :dominant(bits) => if bits > 0 { node.after_dominant() } else { node }
  }
}

fn outcome_for(name: Str, frame: Frame) -> Outcome {
  claim (result is :transmitted | :transmit_error) == (name == frame.sender)
  claim (result is :transmit_error | :receive_error) == frame.errors_at.has(name)

  outcome(is_sender: name == frame.sender, had_error: frame.errors_at.has(name))
}

table outcome(is_sender: Bool, had_error: Bool) -> Outcome {
  true  | true  => :transmit_error
  true  | false => :transmitted
  false | true  => :receive_error
  false | false => :received
}

fn cause_of_change(before: Node, event: Event) -> Cause {
  if event is :frame(frame) { return :frame(frame) }
  :recovery(before.bits_to_recover() else panic("bits only change the state of a bus-off node"))
}

// Where in its line the change happened.
fn Change.bit(self) -> Int {
  match @cause {
    :frame(_) => 0
    :recovery(bit) => bit
  }
}

spec fn Change.describes(self, before: Node, after: Node, event: Event) -> Bool {
  @from == before.state()
    and @to == after.state()
    and @transmit_errors == after.transmit_errors
    and @receive_errors == after.receive_errors
    and match @cause {
      :frame(frame) => event is :frame(recorded) and identical(frame, recorded)
      :recovery(bit) =>
        event is :recessive(bits) and before.bits_to_recover() == bit and bit <= bits
    }
}

spec fn latest_state(changes: [Change], name: Str) -> State {
  changes.last_where(change => change.node == name)?.to else :error_active
}
