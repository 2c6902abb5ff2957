// Follows each node's sends while its transmit counter is above zero, in case it goes bus-off.
import ./node { Node }
import ./trace { Frame }

// The sends that took a node off the bus. The first is the failed one that last took its transmit
// counter up from zero, and the last is the one at which it went bus-off.
pub data Climb {
  first_line: Size,
  sends: Int,
  failed_sends: Int,
  unwitnessed_sends: Int,         // failed ones that had no witness
  identifiers: List<Identifier>,  // most failures first, and then in the order first sent
  witnesses: List<Witness>,       // most failures first, and then in the order first named
}

// The sends in a climb that had this as their content before any `#`.
pub data Identifier { name: Text, sends: Int = 0, failed_sends: Int = 0 }

// Another node, and how many of a climb's failed sends it had an error in while it was on the bus.
pub data Witness { node: Text, failed_sends: Int }

// A climb so far. It holds only counts, since one can last for days.
type Tally {
  first_line: Size,
  sends: Int = 0,
  failed_sends: Int = 0,
  unwitnessed_sends: Int = 0,
  identifiers: Map<Text, Identifier> = Map(),  // in the order first sent
  witnesses: Map<Text, Int> = Map(),
}

// Has a tally for each node that's on the bus with its transmit counter above zero.
internal type Climbs { tallies: Map<Text, Tally> = Map() }

internal fn Climbs.new() -> Climbs { Climbs {} }

// The nodes are as they were before the frame.
internal fn Climbs.count_send(edit self, line: Size, frame: Frame, nodes: Map<Text, Node>) {
  sender = nodes.get(frame.sender) else Node()
  if sender.is_bus_off() { return }

  has_failed = frame.errors_at.has(frame.sender)
  if has_failed or sender.transmit_errors > 1 {
    edit tally = @tallies.get_or_insert(frame.sender, Tally { first_line: line })
    tally.count_send(identifier_of(frame), has_failed)
    if has_failed { tally.count_witnesses(frame, nodes) }
  } else if sender.transmit_errors == 1 {
    // Its counter is back at zero.
    @tallies.swap_remove(frame.sender)
  }
}

// Ends the climb of a node that has just gone bus-off.
internal fn Climbs.finish(edit self, node: Str, nodes: Map<Text, Node>) -> Climb {
  tally = @tallies.swap_remove(node) else panic("only a failed send takes a node off the bus")
  var identifiers = tally.identifiers.values()
  identifiers.sort_with((a, b) => a.failed_sends > b.failed_sends)

  var witnesses = nodes.filter_map((name, _) => {
    Witness { node: name, failed_sends: try tally.witnesses.get(name) }
  })

  witnesses.sort_with((a, b) => a.failed_sends > b.failed_sends)
  Climb {
    first_line: tally.first_line,
    sends: tally.sends,
    failed_sends: tally.failed_sends,
    unwitnessed_sends: tally.unwitnessed_sends,
    identifiers,
    witnesses,
  }
}

fn Tally.count_send(edit self, name: Str, has_failed: Bool) {
  edit identifier = @identifiers.get_or_insert_by(name, () => Identifier { name })
  @sends += 1
  identifier.sends += 1
  if has_failed {
    @failed_sends += 1
    identifier.failed_sends += 1
  }
}

fn Tally.count_witnesses(edit self, frame: Frame, nodes: Map<Text, Node>) {
  var has_witness = false
  for name in frame.errors_at {
    if name == frame.sender or (nodes.get(name) is some(node) and node.is_bus_off()) { continue }
    @witnesses.get_or_insert(name, 0) += 1
    has_witness = true
  }

  if not has_witness { @unwitnessed_sends += 1 }
}

fn identifier_of(frame: Frame) -> Str { frame.content.cut('#').0 }
