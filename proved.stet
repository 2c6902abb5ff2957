// Laws about several steps of a node. This file is only here for its proofs.
import ./node { Node, Outcome }

// What a node sees next: one bit, or a whole frame.
internal type Signal = recessive | dominant | frame(Outcome)

// How many recessive bits in a row the signals end with.
spec fn trailing_recessive(signals: [Signal]) -> Int {
  claim result >= 0

  if signals.last() == :recessive { trailing_recessive(signals[..signals.size - 1]) + 1 } else { 0 }
}

// A run is completed by the 11th recessive bit in a row, by the 22nd, and so on.
spec fn complete_runs(signals: [Signal]) -> Int {
  last = signals.last() else return 0
  completes_run = last == :recessive and trailing_recessive(signals) % 11 == 0
  complete_runs(signals[..signals.size - 1]) + if completes_run { 1 } else { 0 }
}

// Shows signals to a node that has just gone bus-off, and stops when it's back. Returns the node
// and how many signals it saw. Whatever they are, it's back at its 128th run and not before.
internal fn wait_for_recovery(silenced: Node, signals: [Signal]) -> (Node, Size) {
  require silenced.is_bus_off() and silenced.recessive_runs == 0 and silenced.recessive_bits == 0

  claim result.1 <= signals.size
  claim every seen in 0..result.1 { complete_runs(signals[..seen]) < 128 }
  claim if result.0.is_bus_off() {
    result.1 == signals.size and complete_runs(signals) < 128
  } else {
    complete_runs(signals[..result.1]) == 128
      and result.0.state() == :error_active
      and result.0.transmit_errors == 0
      and result.0.receive_errors == 0
  }

  var node = silenced
  for at, signal in signals {
    invariant node.is_bus_off() and node.recessive_runs == complete_runs(signals[..at])
    invariant node.recessive_bits == trailing_recessive(signals[..at]) % 11

    node = match signal {
      :recessive => node.after_recessive(1)
      :dominant => node.after_dominant()
      :frame(outcome) => node.after_frame(outcome)
    }

    if not node.is_bus_off() { return (node, at + 1) }
  }

  (node, signals.size)
}

// It doesn't matter how a stretch is cut up, so the law above holds for stretches of any length.
pub proof fn stretches_add_up(node: Node, first: Size, second: Size) {
  require first + second <= 1 << 56

  claim node.after_recessive(first).after_recessive(second) == node.after_recessive(first + second)
}
