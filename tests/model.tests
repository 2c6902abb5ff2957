// Compares the package with a model that's written from the spec's words. The model knows all of
// its nodes from the start, and goes one bit at a time.
import confinement { Change, Conflict, Frame, State }

type Name = brake | dash | engine

// Steps come in bursts, or a short list of them would never reach a threshold.
type Burst = Int where 1 <= it <= 140
type Stretch = Int where 0 <= it <= 1500

type Step =
  | frames(Burst, Name, Set<Name>)
  | failed_sends(Burst, Name)
  | recessive(Stretch)
  | broken_runs(Burst, u8)
  | dominant(Bool)

type Steps = List<Step> where it.size <= 20

data ModelNode { name: Name, transmit: Int = 0, receive: Int = 0, runs: Int = 0, in_a_row: Int = 0 }

fn ModelNode.state(self) -> State {
  if @transmit > 255 { return :bus_off }
  if @transmit > 127 or @receive > 127 { :error_passive } else { :error_active }
}

fn ModelNode.change(self, from: State, line: Size, cause: confinement.Cause) -> Change {
  Change {
    line,
    node: @name.name,
    from,
    to: @state(),
    transmit_errors: @transmit,
    receive_errors: @receive,
    cause,
  }
}

// It writes the trace as it goes.
data Model {
  nodes: List<ModelNode>,
  lines: List<Text> = [],
  changes: List<Change> = [],
  conflicts: List<Conflict> = [],
}

fn Model.frame(edit self, sender: Name, errors_at: Set<Name>) {
  names = errors_at.keys().map(name => Text(name.name))
  frame = Frame { sender: sender.name, content: "id{@lines.size}", errors_at: Set.of(names) }
  errors = if names.is_empty() { "" } else { "errors {names.join(" ")}" }
  @lines.push("frame {frame.sender} {frame.content} {errors}")
  for edit node in @nodes {
    from = node.state()
    has_error = errors_at.has(node.name)
    node.in_a_row = 0
    if from == :bus_off {
      if node.name == sender or has_error {
        @conflicts.push(Conflict { line: @lines.size, node: node.name.name })
      }
    } else if node.name == sender {
      node.transmit = if has_error { node.transmit + 8 } else { max(node.transmit - 1, 0) }
    } else {
      node.receive = if has_error { node.receive + 1 } else { max(node.receive - 1, 0) }
    }

    if node.state() != from { @changes.push(node.change(from, @lines.size, :frame(frame))) }
  }
}

fn Model.recessive(edit self, bits: Int) {
  @lines.push("recessive {bits}")
  for bit in 1..=bits {
    for edit node in @nodes {
      if node.state() != :bus_off { continue }
      node.in_a_row += 1
      if node.in_a_row == 11 { (node.runs, node.in_a_row) = (node.runs + 1, 0) }
      if node.runs == 128 {
        node = ModelNode { name: node.name }
        @changes.push(node.change(:bus_off, @lines.size, :recovery(bit)))
      }
    }
  }
}

fn Model.dominant(edit self, bits: Int) {
  @lines.push("dominant {bits}")
  for _ in 0..bits {
    for edit node in @nodes { node.in_a_row = 0 }
  }
}

fn Model.follow(edit self, step: Step) {
  match step {
    :frames(count, sender, errors_at) => for _ in 0..count { @frame(sender, errors_at) }
    :failed_sends(count, sender) => for _ in 0..count { @frame(sender, Set.of([sender])) }
    :recessive(bits) => @recessive(bits)
    :broken_runs(count, bits) => for _ in 0..count {
      @recessive(bits % 35)
      @dominant(1)
    }
    :dominant(has_bits) => @dominant(Int(has_bits))
  }
}

fn expect_agreement(steps: [Step]) -> Model {
  var model = Model { nodes: Name.all.map(name => ModelNode { name }) }

  // Ties are listed in the order that nodes were first named, so this fixes that order.
  for name in Name.all { model.frame(name, Set()) }
  for step in steps { model.follow(step) }

  replayed = confinement.replay_text(model.lines.join("\n"))
  expect replayed.changes == model.changes
  expect replayed.conflicts.sorted_by(each => (each.line, each.node[..])) == model.conflicts
  for expected in model.nodes {
    node = replayed.nodes[expected.name.name]
    expect (node.transmit_errors, node.receive_errors) == (expected.transmit, expected.receive)
    expect (node.recessive_runs, node.recessive_bits) == (expected.runs, expected.in_a_row)
  }

  model
}

test "any trace replays as the model says" (steps: Steps) { _ = expect_agreement(steps) }

test "the model agrees on a trace that has every kind of change" {
  model = expect_agreement([
    :frames(130, :engine, Set.of([:dash])),
    :failed_sends(40, :engine),
    :broken_runs(60, 23),
    :frames(32, :brake, Set.of([:brake, :engine])),
    :recessive(1500),
  ])

  expect Set.of(model.changes.map(change => (change.from, change.to))).size == 4
}
