// What SPEC.md and NOTES.md ask of one node, for the claims to hold the replay to.
//
// It spells out every bit, and mustn't share any code with the replay, or one slip could change
// both.
import ./trace { Event }

internal type Level = recessive | dominant

// `seen` has every bit on the bus since the node went bus-off.
internal spec data Expected { transmit: Int = 0, receive: Int = 0, seen: List<Level> = [] }

// The node with this name, after all of these events. It's on the bus from the start, whether or
// not they name it.
internal spec fn expected_node(name: Str, events: [Event]) -> Expected {
  last = events.last() else return Expected {}
  expected_node(name, events[..events.size - 1]).after(name, last)
}

internal spec fn Expected.after(self, name: Str, event: Event) -> Expected {
  if @transmit > 255 {
    seen = @seen + levels_of(event)
    return if complete_runs(seen) >= 128 { Expected {} } else { Expected { ..self, seen } }
  }

  :frame(frame) = event else return self
  has_error = frame.errors_at.has(name)
  if name == frame.sender {
    Expected { ..self, transmit: if has_error { @transmit + 8 } else { max(@transmit - 1, 0) } }
  } else {
    Expected { ..self, receive: if has_error { @receive + 1 } else { max(@receive - 1, 0) } }
  }
}

// A frame breaks a run, and has no recessive bits that count.
internal spec fn levels_of(event: Event) -> [Level] {
  match event {
    :frame(_) => [:dominant]
    :recessive(bits) => stretch(:recessive, bits)
    :dominant(bits) => stretch(:dominant, bits)
  }
}

internal spec fn stretch(level: Level, bits: Int) -> [Level] {
  if bits <= 0 { [] } else { stretch(level, bits - 1) + [level] }
}

// How many recessive bits in a row the levels end with.
internal spec fn trailing_recessive(levels: [Level]) -> Int {
  claim result >= 0

  if levels.last() == :recessive { trailing_recessive(levels[..levels.size - 1]) + 1 } else { 0 }
}

// A run is completed by the 11th recessive bit in a row, by the 22nd, and so on.
internal spec fn complete_runs(levels: [Level]) -> Int {
  last = levels.last() else return 0
  completes_run = last == :recessive and trailing_recessive(levels) % 11 == 0
  complete_runs(levels[..levels.size - 1]) + if completes_run { 1 } else { 0 }
}

// Whether this bit of a recessive stretch, counting from 1, completes the 128th run.
internal spec fn ends_128th_run(seen: [Level], bit: Int) -> Bool {
  complete_runs(seen + stretch(:recessive, bit - 1)) == 127
    and complete_runs(seen + stretch(:recessive, bit)) == 128
}
