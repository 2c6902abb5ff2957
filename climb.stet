// Follows each node's sends while its transmit counter is above zero, in case it goes bus-off.
import ./node { Node }
import ./trace { Frame }

// The sends that took a node off the bus. The first is the failed one that last took its transmit
// counter up from zero, and the last is the one at which it went bus-off.
pub data Climb {
  first_line: Size,
  sends: Int,
  failed_sends: Int,
  unwitnessed_sends: Int,         // failed ones that had no witness
  identifiers: List<Identifier>,  // most failures first, and then in the order first sent
  witnesses: List<Witness>,       // most failures first, and then in the order first named
}

// The transmit counter that these sends leave, if it starts at zero and never gets back there.
internal spec fn counter_after(sends: Int, failed_sends: Int) -> Int {
  8 * failed_sends - (sends - failed_sends)
}

internal spec fn Climb.identifiers_add_up(self) -> Bool {
  @identifiers.sum(each => each.sends) == @sends
    and @identifiers.sum(each => each.failed_sends) == @failed_sends
}

// The sends in a climb that had this as their content before any `#`.
pub data Identifier { name: Text, sends: Int = 0, failed_sends: Int = 0 }

// Another node, and how many of a climb's failed sends it had an error in while it was on the bus.
pub data Witness { node: Text, failed_sends: Int }

// A climb so far. It holds only counts, since one can last for days.
type Tally {
  first_line: Size,
  sends: Int = 0,
  failed_sends: Int = 0,
  unwitnessed_sends: Int = 0,
  identifiers: Map<Text, Identifier> = Map(),  // in the order first sent
  witnesses: Map<Int, Int> = Map(),  // by position among the nodes, which saves copying names
}
  claim @identifiers.values().sum(each => each.sends) == @sends
  claim @identifiers.values().sum(each => each.failed_sends) == @failed_sends

// Has a tally for each node that's on the bus with its transmit counter above zero.
internal type Climbs { tallies: Map<Text, Tally> = Map() }

internal fn Climbs.new() -> Climbs { Climbs {} }

// The transmit counter that this node's tally accounts for.
internal spec fn Climbs.counter(self, node: Str) -> Int {
  tally = @tallies.get(node) else return 0
  counter_after(tally.sends, tally.failed_sends)
}

// Counts a frame whose sender was on the bus. The nodes are as that frame left them.
internal fn Climbs.count_send(edit self, line: Size, frame: Frame, nodes: Map<Text, Node>) {
  spec before = (old self).counter(frame.sender)
  spec after = if frame.errors_at.has(frame.sender) { before + 8 } else { max(before - 1, 0) }

  claim if (nodes.get(frame.sender)?.transmit_errors else 0) == after {
    @counter(frame.sender) == after
  }

  claim every other: Text {
    other == frame.sender or @counter(other) == (old self).counter(other)
  }

  if frame.errors_at.has(frame.sender) {
    edit tally = @tallies.get_or_insert_by(frame.sender, () => Tally { first_line: line })
    tally.count_send(identifier_of(frame), has_failed: true)
    tally.count_witnesses(frame, nodes)
  } else if edit @tallies.get(frame.sender) is some(tally) {
    sender =
      nodes.get(frame.sender) else panic("a frame's nodes join the timeline before it's counted")
    if sender.transmit_errors == 0 {
      @tallies.swap_remove(frame.sender)
    } else {
      tally.count_send(identifier_of(frame), has_failed: false)
    }
  }
}

// Ends the climb of a node that has just gone bus-off.
internal fn Climbs.finish(edit self, node: Str, nodes: Map<Text, Node>) -> Climb {
  claim counter_after(result.sends, result.failed_sends) == (old self).counter(node)
  claim result.identifiers_add_up()
  claim every name: Text {
    @counter(name) == if name == node { 0 } else { (old self).counter(name) }
  }

  tally = @tallies.swap_remove(node) else panic("only a failed send takes a node off the bus")
  var identifiers = tally.identifiers.values()
  identifiers.sort_with((a, b) => a.failed_sends > b.failed_sends)

  var witnesses = List<Witness>()
  for at in 0..nodes.size {
    failed_sends = tally.witnesses.get(at) else continue
    witnesses.push(Witness { node: nodes.key_at(at), failed_sends })
  }

  witnesses.sort_with((a, b) => a.failed_sends > b.failed_sends)
  Climb {
    first_line: tally.first_line,
    sends: tally.sends,
    failed_sends: tally.failed_sends,
    unwitnessed_sends: tally.unwitnessed_sends,
    identifiers,
    witnesses,
  }
}

fn Tally.count_send(edit self, name: Str, has_failed: Bool) {
  claim @sends == old @sends + 1 and @failed_sends == old @failed_sends + Int(has_failed)

  edit identifier = @identifiers.get_or_insert_by(name, () => Identifier { name })
  @sends += 1
  identifier.sends += 1
  if has_failed {
    @failed_sends += 1
    identifier.failed_sends += 1
  }
}

fn Tally.count_witnesses(edit self, frame: Frame, nodes: Map<Text, Node>) {
  claim @sends == old @sends and @failed_sends == old @failed_sends

  var has_witness = false
  for name in frame.errors_at {
    if name == frame.sender { continue }
    at = nodes.position(name) else panic("a frame's nodes join the timeline before it's counted")
    if nodes.value_at(at).is_bus_off() { continue }
    @witnesses.increment(at)
    has_witness = true
  }

  if not has_witness { @unwitnessed_sends += 1 }
}

fn identifier_of(frame: Frame) -> Str { frame.content.cut('#').0 }
