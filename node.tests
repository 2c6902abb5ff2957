fn Node.after_frames(self, count: Int, outcome: Outcome) -> Node {
  var node = self
  for _ in 0..count { node = node.after_frame(outcome) }
  node
}

fn Node.counters(self) -> (Int, Int) { (@transmit_errors, @receive_errors) }

fn state_at(transmit_errors: u8, receive_errors: u16) -> State {
  Node { transmit_errors, receive_errors }.state()
}

test state_at {
  0, 0      => :error_active
  127, 127  => :error_active
  128, 0    => :error_passive
  0, 128    => :error_passive
  255, 9000 => :error_passive
}

test "each outcome moves only its own counter" {
  node = Node { transmit_errors: 20, receive_errors: 10 }
  expect node.after_frame(:transmit_error).counters() == (28, 10)
  expect node.after_frame(:receive_error).counters() == (20, 11)
  expect node.after_frame(:transmitted).counters() == (19, 10)
  expect node.after_frame(:received).counters() == (20, 9)
}

test "a success never takes a counter below zero" {
  expect Node().after_frame(each(Outcome.transmitted, :received)).counters() == (0, 0)
}

test "16 transmit errors make a node passive, and 32 take it off the bus" {
  expect Node().after_frames(15, :transmit_error).state() == :error_active
  expect Node().after_frames(16, :transmit_error).state() == :error_passive
  expect Node().after_frames(31, :transmit_error).state() == :error_passive
  expect Node().after_frames(32, :transmit_error).state() == :bus_off
}

test "frames don't move a bus-off node's counters" {
  node = Node { transmit_errors: 256, receive_errors: 5 }
  expect node.after_frames(300, each(Outcome.all)).counters() == (256, 5)
}

fn silenced() -> Node { Node { transmit_errors: 256, receive_errors: 200 } }

test "a node recovers on the last bit of its 128th run, with both counters at zero" {
  almost = silenced().after_recessive(1407)
  expect almost.state() == :bus_off and almost.counters() == (256, 200)
  expect almost.recessive_runs == 127 and almost.bits_to_recover() == 1
  expect almost.after_recessive(1).state() == :error_active
  expect almost.after_recessive(1).counters() == (0, 0)
}

test "runs of ten bits never add up to a recovery" {
  var node = silenced()
  for _ in 0..1000 { node = node.after_recessive(10).after_dominant() }
  expect node == silenced()
}

test "a frame loses the unfinished run and keeps the complete ones" {
  node = silenced().after_recessive(32).after_frame(each(Outcome.all))
  expect node.recessive_runs == 2 and node.recessive_bits == 0
}

test "a quiet bus does nothing for a node that is only passive" {
  node = Node { transmit_errors: 255, receive_errors: 200 }
  expect node.after_recessive(1 << 56) == node
}

test "a second recovery needs all 128 runs again" {
  node = silenced().after_recessive(5000).after_frames(32, :transmit_error)
  expect node.bits_to_recover() == 1408
}
