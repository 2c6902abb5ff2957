// Compares the package with a model that's written from the spec's words. The model knows all of
// its nodes from the start, and goes one bit at a time.
import confinement {
  Change, Climb, Conflict, Frame, Identifier, Outage, State, TimeAway, Timeline, Witness,
}
import system { FakeDisk }
import ./helpers { report_for, timeline_before }

with Fs, Disk, FileInfo, FileControl = FakeDisk.new()

type Name = brake | dash | engine

// Nodes that only `crowd` names.
const bystanders: List<Text> = List.filled_by(70, i => "ecu{i}")

// Steps come in bursts, or a short list of them would never reach a threshold.
type Burst = Int where 1 <= it <= 140
type Stretch = Int where 0 <= it <= 1500

type Step =
  | frames(Burst, Name, Set<Name>)
  | failed_sends(Burst, Name)
  | recessive(Stretch)
  | idle(Size)
  | broken_runs(Burst, u8, u8)
  | dominant(Stretch)
  | crowd(Burst, Name)

type Steps = List<Step> where it.size <= 20

data ModelNode { name: Text, transmit: Int = 0, receive: Int = 0, runs: Int = 0, in_a_row: Int = 0 }

fn ModelNode.state(self) -> State {
  if @transmit > 255 { return :bus_off }
  if @transmit > 127 or @receive > 127 { :error_passive } else { :error_active }
}

fn ModelNode.change(self, from: State, line: Size, cause: confinement.Cause) -> Change {
  Change {
    line,
    node: @name,
    from,
    to: @state(),
    transmit_errors: @transmit,
    receive_errors: @receive,
    cause,
  }
}

// A frame, and how things stood just before it.
data Sent {
  line: Size,
  frame: Frozen<Frame>,
  identifier: Text,
  sender_was_at_zero: Bool,
  were_bus_off: List<Text>,
}

fn Sent.has_failed(self) -> Bool { @frame.errors_at.has(@frame.sender) }

fn Sent.has_witness(self, name: Str) -> Bool {
  @has_failed()
    and name != @frame.sender
    and @frame.errors_at.has(name)
    and not @were_bus_off.has(name)
}

// Frames take these in turn, by line. Some differ only in their capitals, and one is the start of
// another. Two come twice, so that a climb has uneven counts to sort as well as ties. There are
// seven so that each meets all three kinds of payload, which also go by line.
const identifiers: List<Text> = ["7ff", "120", "7FF", "12", "0C0", "7ff", "120"]

// It writes the trace as it goes. The nodes that the trace has named come first, in that order.
data Model {
  nodes: List<ModelNode>,
  named: Size = 0,
  lines: List<Text> = [],
  changes: List<Change> = [],
  conflicts: List<Conflict> = [],
  frames: List<Sent> = [],
}

fn Model.mention(edit self, name: Str) {
  at = @nodes.find_where(node => node.name == name) else panic("the model knows every node")
  if @nodes[at].state() == :bus_off { @conflicts.push(Conflict { line: @lines.size, node: name }) }
  if at < @named { return }
  @nodes.swap(at, @named)
  @named += 1
}

fn Model.frame(edit self, sender: Str, errors_at: [Text]) {
  // Most contents have a payload that no other line has.
  identifier = identifiers[@lines.size % identifiers.size]
  content = identifier + ["#{@lines.size}", "#{@lines.size}#00", ""][@lines.size % 3]
  frame = Frozen.of(Frame { sender, content, errors_at: Set.of(errors_at) })
  errors = if errors_at.is_empty() { "" } else { "errors {errors_at.join(" ")}" }
  @lines.push("frame {sender} {frame.content} {errors}")
  sender_was_at_zero = @nodes.any(node => node.name == sender and node.transmit == 0)
  were_bus_off = @nodes.filter(node => node.state() == :bus_off).map(node => node.name)
  @frames.push(Sent { line: @lines.size, frame, identifier, sender_was_at_zero, were_bus_off })
  @mention(sender)
  for name in errors_at {
    if name != sender { @mention(name) }
  }

  for edit node in @nodes {
    from = node.state()
    has_error = frame.errors_at.has(node.name)
    node.in_a_row = 0
    if from == :bus_off { continue }
    if node.name == sender {
      node.transmit = if has_error { node.transmit + 8 } else { max(node.transmit - 1, 0) }
    } else {
      node.receive = if has_error { node.receive + 1 } else { max(node.receive - 1, 0) }
    }

    if node.state() != from { @changes.push(node.change(from, @lines.size, :frame(frame))) }
  }
}

fn Model.recessive(edit self, bits: Int) {
  @lines.push("recessive {bits}")
  for bit in 1..=bits {
    if @nodes.all(node => node.state() != :bus_off) { return }
    for edit node in @nodes {
      if node.state() != :bus_off { continue }
      node.in_a_row += 1
      if node.in_a_row == 11 { (node.runs, node.in_a_row) = (node.runs + 1, 0) }
      if node.runs == 128 {
        node = ModelNode { name: node.name }
        @changes.push(node.change(:bus_off, @lines.size, :recovery(bit)))
      }
    }
  }
}

fn Model.dominant(edit self, bits: Int) {
  @lines.push("dominant {bits}")
  for _ in 0..bits {
    for edit node in @nodes { node.in_a_row = 0 }
  }
}

fn Model.follow(edit self, step: Step) {
  match step {
    :frames(count, sender, errors_at) => for _ in 0..count {
      @frame(sender.name, errors_at.map(name => Text(name.name)))
    }
    :failed_sends(count, sender) => for _ in 0..count { @frame(sender.name, [sender.name]) }
    :recessive(bits) => @recessive(bits)
    :idle(bits) => @recessive(bits)
    :broken_runs(count, bits, gap) => for _ in 0..count {
      @recessive(bits % 35)
      @dominant(gap % 13 + 1)
    }
    :dominant(bits) => @dominant(bits)
    :crowd(count, sender) => for _ in 0..count { @frame(sender.name, bystanders.reversed()) }
  }
}

// Outages are worked out afterward, by counting through the whole trace as an engineer would.
fn Model.outages(self) -> List<Outage> {
  @changes.filter(change => change.to == :bus_off).map(off => Outage {
    node: off.node,
    line: off.line,
    climb: @climb(off),
    away: @time_away(off),
  })
}

fn Model.climb(self, off: Change) -> Climb {
  own = @frames.filter(sent => sent.frame.sender == off.node and sent.line <= off.line)
  first = own.find_last_where(sent => sent.has_failed() and sent.sender_was_at_zero)
    else panic("every counter starts at zero")
  sends = own[first..]
  Climb {
    first_line: sends[0].line,
    sends: sends.size,
    failed_sends: sends.count(sent => sent.has_failed()),
    unwitnessed_sends: sends.count(sent => {
      sent.has_failed() and not sent.frame.errors_at.any(name => sent.has_witness(name))
    }),
    identifiers: identifiers_in(sends),
    witnesses: @witnesses_of(sends),
  }
}

fn Model.witnesses_of(self, sends: [Sent]) -> List<Witness> {
  @nodes
    .map(node => Witness {
      node: node.name,
      failed_sends: sends.count(sent => sent.has_witness(node.name)),
    })
    .filter(witness => witness.failed_sends > 0)
    .sorted_by(witness => -witness.failed_sends)
}

fn identifiers_in(sends: [Sent]) -> List<Identifier> {
  counted = sends.group_by(sent => sent.identifier).map((name, group) => Identifier {
    name,
    sends: group.size,
    failed_sends: group.count(sent => sent.has_failed()),
  })

  counted.sorted_by(each => {
    (-each.failed_sends, sends.find_where(sent => sent.identifier == each.name) else 0)
  })
}

fn Model.time_away(self, off: Change) -> TimeAway {
  recovery = @changes.first_where(change => change.node == off.node and change.line > off.line)
  end = recovery?.line else (@lines.size + 1)
  TimeAway {
    recovery_line: recovery?.line,
    frames: @frames.count(sent => off.line < sent.line < end),
    conflicts: @conflicts.count(each => each.node == off.node and off.line < each.line < end),
  }
}

// A line's conflicts are printed before its changes.
fn Model.starts_of_printed_lines(self) -> List<Text> {
  conflicts = @conflicts.group_by(conflict => conflict.line)
  changes = @changes.group_by(change => change.line)
  var starts = List<Text>()
  for line in 1..=@lines.size {
    for conflict in conflicts.get(line) else [] {
      starts.push("line {line}: conflict: {conflict.node} ")
    }

    for change in changes.get(line) else [] {
      counters = "(tx {change.transmit_errors}, rx {change.receive_errors})"
      starts.push("line {line}: {change.node} {change.from.title} -> {change.to.title} {counters}")
    }
  }

  for node in @nodes[..@named] {
    starts.push(
      "at the end: {node.name} is {node.state().title} (tx {node.transmit}, rx {node.receive})"
    )
  }

  starts
}

fn model_after(steps: [Step]) -> Model {
  names = Name.all.map(name => Text(name.name)) + bystanders
  var model = Model { nodes: names.map(name => ModelNode { name }) }
  for step in steps { model.follow(step) }
  model
}

// How the file that's refused goes on after the model's lines.
type RefusedLine = cut_off | bad

// Expects the model's answer for its trace, by each way that a caller can get a timeline.
fn expect_agreement(model: Model, refused: RefusedLine) {
  timeline = confinement.replay_text(model.lines.join("\n"))
  expect_as_modeled(timeline, model)
  expect_printed_as_modeled(timeline, model)
  expect_same_from_file(timeline, model.lines)
  expect_same_before_refused_line(timeline, model.lines, refused)
}

fn expect_as_modeled(timeline: Timeline, model: Model) {
  expect timeline.changes == model.changes
  expect timeline.conflicts == model.conflicts
  expect timeline.outages == model.outages()
  expect timeline.nodes.keys() == model.nodes[..model.named].map(node => node.name)
  for expected in model.nodes[..model.named] {
    node = timeline.nodes[expected.name]
    expect (node.transmit_errors, node.receive_errors) == (expected.transmit, expected.receive)
    expect (node.recessive_runs, node.recessive_bits) == (expected.runs, expected.in_a_row)
  }
}

fn expect_printed_as_modeled(timeline: Timeline, model: Model) {
  printed = "{timeline}"
  starts = model.starts_of_printed_lines()
  expect printed.lines().size == starts.size
  for at, line in printed.lines() { expect line.starts_with(starts[at]) }
}

fn expect_same_from_file(timeline: Timeline, lines: [Text]) {
  verdict = report_for(lines.join("\n") + "\n").verdict
  if lines.is_empty() {
    expect verdict == :failed(:no_events)
  } else {
    expect verdict is :replayed(from_file) and is_same(from_file, timeline)
  }
}

fn expect_same_before_refused_line(timeline: Timeline, lines: [Text], refused: RefusedLine) {
  // Without an event there's no timeline to give.
  if lines.is_empty() { return }
  text = lines.join("\n") + "\n"

  // Each would show if it counted. The first would bring every bus-off node back, and the second
  // would add a node, and then the whole trace again.
  ending = match refused {
    :cut_off => "recessive 1408"
    :bad => "frame door 1 errors brake b@d\n{text}"
  }

  report = report_for(text + ending)
  expect report.verdict is :failed(_)
  expect is_same(timeline_before(lines.size + 1, report), timeline)
}

// They're printed too, since `==` leaves out the order of the nodes.
fn is_same(one: Timeline, other: Timeline) -> Bool { one == other and "{one}" == "{other}" }

test "any trace replays as the model says" (steps: Steps, refused: RefusedLine) {
  expect_agreement(model_after(steps), refused)
}

test "the model agrees on a trace that has every kind of change" {
  model = model_after([
    :frames(130, :engine, Set.of([:dash])),
    :failed_sends(40, :engine),
    :broken_runs(60, 23, 0),
    :frames(32, :brake, Set.of([:brake, :engine])),
    :recessive(1500),
  ])

  expect_agreement(model, each(RefusedLine.all))
  expect Set.of(model.changes.map(change => (change.from, change.to))).size == 4
}

test "the model agrees on ties among many nodes that are named late and out of order" {
  model = model_after([
    :failed_sends(32, :engine),
    :crowd(128, :dash),
    :failed_sends(32, :brake),
    :frames(1, :brake, Set.of([:engine, :brake])),
    :idle(1 << 56),
  ])

  expect_agreement(model, each(RefusedLine.all))
  expect model.changes.count(change => change.line == 160) == bystanders.size
  expect model.changes.count(change => change.cause == :recovery(1408)) == 2
}

// Steps that are short, and mostly failed sends, so that climbs overlap and fall back to zero, and
// a witness can go bus-off or recover in the middle of one.
type Few = Int where 1 <= it <= 16
type Trouble = failed(Few, Name, Set<Name>) | good(Few, Name, Set<Name>) | idle(Stretch)
type Troubles = List<Trouble> where it.size <= 40

test "any troubled bus has the outages that the model says" (
  troubles: Troubles,
  refused: RefusedLine,
) {
  steps = troubles.map(trouble => match trouble {
    :failed(count, sender, others) => Step.frames(count, sender, others.union(Set.of([sender])))
    :good(count, sender, others) => :frames(count, sender, others.filter(name => name != sender))
    :idle(bits) => :recessive(bits)
  })

  // Whatever climbs are left go on to bus-off, so that they're compared too.
  model = model_after(steps + Name.all.map(name => Step.failed_sends(32, name)))
  expect_agreement(model, refused)
  expect model.outages().size >= Name.all.size
}
