// One node's error counters, and the state that follows from them.

const transmit_error_cost = 8
const highest_active_count = 127
const highest_on_bus_count = 255

pub table State | title: Str {
  error_active  | "error-active"
  error_passive | "error-passive"
  bus_off       | "bus-off"
}

// How a frame went for one node.
internal type Outcome = transmitted | transmit_error | received | receive_error

// The state isn't stored, so it can't disagree with the counters.
pub type Node { pub readonly transmit_errors: Int = 0, pub readonly receive_errors: Int = 0 }
  claim 0 <= @transmit_errors <= 263 and 0 <= @receive_errors

Node is Equal

pub fn Node.new() -> Node {
  claim result.transmit_errors == 0 and result.receive_errors == 0

  Node {}
}

pub fn Node.state(self) -> State {
  claim (result == :bus_off) == (@transmit_errors > 255)
  claim (result == :error_active) == (@transmit_errors <= 127 and @receive_errors <= 127)

  if @transmit_errors > highest_on_bus_count {
    :bus_off
  } else if max(@transmit_errors, @receive_errors) > highest_active_count {
    :error_passive
  } else {
    :error_active
  }
}

pub fn Node.is_bus_off(self) -> Bool { @state() == :bus_off }

internal fn Node.after_frame(self, outcome: Outcome) -> Node {
  spec before = (@transmit_errors, @receive_errors)
  spec after = (result.transmit_errors, result.receive_errors)

  claim if @is_bus_off() {
    after == before
  } else {
    match outcome {
      :transmit_error => after.0 == before.0 + 8 and after.1 == before.1
      :receive_error => after.0 == before.0 and after.1 == before.1 + 1
      :transmitted => after.0 == max(before.0 - 1, 0) and after.1 == before.1
      :received => after.0 == before.0 and after.1 == max(before.1 - 1, 0)
    }
  }

  // Only its own transmit error silences a node, and never without its being passive first.
  claim if result.is_bus_off() and not @is_bus_off() {
    outcome == :transmit_error and @state() == :error_passive
  }

  if @is_bus_off() { return self }
  var node = self
  match outcome {
    :transmit_error => node.transmit_errors += transmit_error_cost
    :receive_error => node.receive_errors += 1
    :transmitted => if @transmit_errors > 0 { node.transmit_errors -= 1 }
    :received => if @receive_errors > 0 { node.receive_errors -= 1 }
  }

  node
}
