// One node's error counters, the state that follows from them, and its recovery from bus-off.
//
// The claims spell out the spec's numbers, so that a slip in a constant can't change them too.

const transmit_error_cost = 8
const highest_active_count = 127
const highest_on_bus_count = 255
const bits_in_run = 11
internal const runs_to_recover = 128

pub table State | title: Str {
  error_active  | "error-active"
  error_passive | "error-passive"
  bus_off       | "bus-off"
}

// How a frame went for one node.
internal type Outcome = transmitted | transmit_error | received | receive_error

// The state isn't stored, so it can't disagree with the counters.
pub type Node {
  pub readonly transmit_errors: Int = 0,
  pub readonly receive_errors: Int = 0,
  pub readonly recessive_runs: Int = 0,  // complete runs since it went bus-off
  pub readonly recessive_bits: Int = 0,  // bits of the run that isn't complete yet
}
  claim 0 <= @transmit_errors <= 263 and 0 <= @receive_errors
  claim 0 <= @recessive_runs < 128 and 0 <= @recessive_bits < 11

  // Nothing that a node saw while it was on the bus counts toward a recovery.
  claim if @transmit_errors <= 255 { @recessive_runs == 0 and @recessive_bits == 0 }

Node is Equal

pub fn Node.new() -> Node {
  claim result.transmit_errors == 0 and result.receive_errors == 0

  Node {}
}

pub fn Node.state(self) -> State {
  claim (result == :bus_off) == (@transmit_errors > 255)
  claim (result == :error_active) == (@transmit_errors <= 127 and @receive_errors <= 127)

  if @transmit_errors > highest_on_bus_count {
    :bus_off
  } else if max(@transmit_errors, @receive_errors) > highest_active_count {
    :error_passive
  } else {
    :error_active
  }
}

pub fn Node.is_bus_off(self) -> Bool {
  claim result == (@transmit_errors > 255)

  @state() == :bus_off
}

internal fn Node.after_frame(self, outcome: Outcome) -> Node {
  spec before = (@transmit_errors, @receive_errors)
  spec after = (result.transmit_errors, result.receive_errors)

  claim if @is_bus_off() {
    after == before
  } else {
    match outcome {
      :transmit_error => after.0 == before.0 + 8 and after.1 == before.1
      :receive_error => after.0 == before.0 and after.1 == before.1 + 1
      :transmitted => after.0 == max(before.0 - 1, 0) and after.1 == before.1
      :received => after.0 == before.0 and after.1 == max(before.1 - 1, 0)
    }
  }

  // Only its own transmit error silences a node, and never without its being passive first.
  claim if result.is_bus_off() and not @is_bus_off() {
    outcome == :transmit_error and @state() == :error_passive
  }

  claim result.recessive_runs == @recessive_runs and result.recessive_bits == 0

  // Every frame has dominant bits in it.
  if @is_bus_off() { return @after_dominant() }
  var node = self
  match outcome {
    :transmit_error => node.transmit_errors += transmit_error_cost
    :receive_error => node.receive_errors += 1
    :transmitted => if @transmit_errors > 0 { node.transmit_errors -= 1 }
    :received => if @receive_errors > 0 { node.receive_errors -= 1 }
  }

  node
}

internal fn Node.after_dominant(self) -> Node {
  claim result.transmit_errors == @transmit_errors and result.receive_errors == @receive_errors
  claim result.recessive_runs == @recessive_runs and result.recessive_bits == 0

  Node { ..self, recessive_bits: 0 }
}

// How many more consecutive recessive bits a bus-off node needs. Returns none for any other node.
pub fn Node.bits_to_recover(self) -> Int? {
  claim (result is not none) == @is_bus_off()
  claim if result is some(bits) { @recessive_runs * 11 + @recessive_bits + bits == 128 * 11 }

  if not @is_bus_off() { return none }
  (runs_to_recover - @recessive_runs) * bits_in_run - @recessive_bits
}

// Takes a whole stretch of recessive bits at once, since an idle bus has millions of them.
internal fn Node.after_recessive(self, bits: Size) -> Node {
  spec runs = @recessive_runs + (@recessive_bits + bits) / 11

  claim if not @is_bus_off() {
    result == self
  } else if runs >= 128 {
    result.state() == :error_active and result.transmit_errors == 0 and result.receive_errors == 0
  } else {
    result.transmit_errors == @transmit_errors
      and result.receive_errors == @receive_errors
      and result.recessive_runs == runs
      and result.recessive_bits == (@recessive_bits + bits) % 11
  }

  needed = @bits_to_recover() else return self
  if bits >= needed { return Node() }
  in_a_row = @recessive_bits + bits
  Node {
    ..self,
    recessive_runs: @recessive_runs + in_a_row / bits_in_run,
    recessive_bits: in_a_row % bits_in_run,
  }
}
