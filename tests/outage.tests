import confinement { Climb, Identifier, Outage, TimeAway, Witness }
import ./helpers { failed_send, good_send }

// Leaves brake with a transmit counter of 15.
const mixed_sends = """
  frame brake 7FF errors brake
  frame brake 121#01#02 errors dash
  frame brake 130#00 errors brake dash
  frame engine 0C0#1A errors brake

  """

fn outages_in(text: Str) -> List<Outage> { confinement.replay_text(text).outages }

// Its first line, its failed sends and all of its sends.
fn extent(climb: Climb) -> (Int, Int, Int) { (climb.first_line, climb.failed_sends, climb.sends) }

test "a node that's only passive has no outage" {
  expect outages_in(failed_send.repeat(31)).is_empty()

  replayed = confinement.replay_text(mixed_sends + failed_send.repeat(30))
  expect replayed.nodes["brake"].transmit_errors == 255 and replayed.outages.is_empty()
}

test "outages that overlap each count their own time away" {
  door = "frame door 410#01 errors door\n".repeat(32)
  brake = "frame brake 120#0A errors brake door\n".repeat(32)
  outages = outages_in(door + brake + "recessive 1408")
  expect outages.map(outage => (outage.node, outage.line)) == [("door", 32), ("brake", 64)]
  expect outages.map(outage => extent(outage.climb)) == [(1, 32, 32), (33, 32, 32)]
  expect outages[1].climb.unwitnessed_sends == 32 and outages[1].climb.witnesses.is_empty()
  expect outages[0].away == TimeAway { recovery_line: 65, frames: 32, conflicts: 32 }
  expect outages[1].away == TimeAway { recovery_line: 65, frames: 0, conflicts: 0 }
}

test "a node that goes bus-off twice has two outages" {
  outages = outages_in(failed_send.repeat(34) + "recessive 1408\n" + failed_send.repeat(32))
  expect outages.map(outage => outage.line) == [32, 67]
  expect outages.map(outage => extent(outage.climb)) == [(1, 32, 32), (36, 32, 32)]
  expect outages[0].away == TimeAway { recovery_line: 35, frames: 2, conflicts: 2 }
  expect outages[1].away == TimeAway { recovery_line: none, frames: 0, conflicts: 0 }
}

test "only frames count as time away, and none after the recovery" {
  away = "frame dash 1\n# a comment\ndominant 6\nrecessive 11\nframe dash 1 errors engine\n"
  outages = outages_in(failed_send.repeat(32) + away + "recessive 1397\nframe brake 1")
  expect outages.map(outage => outage.away) == [TimeAway { recovery_line: 38, frames: 2 }]
}

test "a climb begins where the counter last left zero" {
  (good_sends, line, expected) = each((8, 41, (10, 32, 32)), (7, 40, (1, 33, 40)))
  outages = outages_in(failed_send + good_send.repeat(good_sends) + failed_send.repeat(32))
  expect outages.map(outage => (outage.line, extent(outage.climb))) == [(line, expected)]
}

test "a climb counts the node's own sends by identifier, with the most failures first" {
  outages = outages_in(mixed_sends + failed_send.repeat(31))
  expect outages.map(outage => (outage.line, extent(outage.climb))) == [(35, (1, 33, 34))]
  expect outages[0].climb.identifiers == [
    Identifier { name: "120", sends: 31, failed_sends: 31 },
    Identifier { name: "7FF", sends: 1, failed_sends: 1 },
    Identifier { name: "130", sends: 1, failed_sends: 1 },
    Identifier { name: "121", sends: 1, failed_sends: 0 },
  ]
}

test "tied identifiers go by their first send in this climb, even a good one" {
  earlier = "frame brake a errors brake\n" + "frame brake gone\n".repeat(8)
  climb = "frame brake z errors brake\nframe brake A\n"
    + "frame brake a errors brake\nframe brake A errors brake\n".repeat(16)
  names = outages_in(earlier + climb)[0].climb.identifiers.map(identifier => identifier.name)
  expect names == ["A", "a", "z"]
}

test "a climb that never reached bus-off leaves no mark on a timeline" {
  expect confinement.replay_text(failed_send)
    == confinement.replay_text("frame brake 7 errors brake")
}

test "an error in a good send doesn't make a witness" {
  climb = outages_in(mixed_sends + failed_send.repeat(31))[0].climb
  expect climb.witnesses == [Witness { node: "dash", failed_sends: 1 }]
  expect climb.unwitnessed_sends == 32
}

// Each of the 32 failed sends has an identifier of its own.
fn every_message_fails() -> Text {
  var text = "frame dash 1\nframe brake m1 errors brake door engine dash\n"
  for number in 2..=32 { text.add("frame brake m{number} errors brake engine dash\n") }
  text
}

test "witnesses go by how much they saw, and then by when the trace first named them" {
  outages = outages_in(every_message_fails())
  expect outages.map(outage => (outage.line, outage.climb.identifiers.size)) == [(33, 32)]
  expect outages[0].climb.witnesses.map(witness => (witness.node, witness.failed_sends))
    == [("dash", 32), ("engine", 32), ("door", 1)]
}

test "a node is a witness before its own bus-off and after its recovery, but not between" {
  seen_by_door = "frame brake 1 errors door brake\n"
  text = seen_by_door.repeat(3)
    + "frame door 2 errors door\n".repeat(32)
    + seen_by_door.repeat(20)
    + "recessive 1408\n"
    + seen_by_door.repeat(9)
  climb = outages_in(text)[1].climb
  expect climb.witnesses == [Witness { node: "door", failed_sends: 12 }]
  expect climb.unwitnessed_sends == 20
}

test "an outage prints as five lines" {
  expect "{outages_in(mixed_sends + failed_send.repeat(31))[0]}" == """
    line 35: brake went bus-off
      climb: from line 1, 33 of 34 sends failed, 32 with no witness
      identifiers: 120 (31 of 31), 7FF (1 of 1), 130 (1 of 1), 121 (0 of 1)
      witnesses: dash (1)
      away: to the end (frames 0, conflicts 0)

    """
}

test "an outage prints its recovery, and says so if it had no witness" {
  outage = outages_in(failed_send.repeat(34) + "frame dash 1\nrecessive 1408")[0]
  expect "{outage}".lines()[3..]
    == ["  witnesses: none", "  away: until line 36 (frames 3, conflicts 2)"]
}

test "an outage prints ten identifiers, and the number of the others" {
  first_ten = List.filled_by(10, i => "m{i + 1} (1 of 1)").join(", ")
  expect "{outages_in(every_message_fails())[0]}".lines()[2..4]
    == ["  identifiers: {first_ten}, and 22 more", "  witnesses: dash (32), engine (32), door (1)"]
}

test "ten identifiers are all printed, and an eleventh is not" {
  (others, end) = each((9, "m9 (1 of 1)"), (10, "m9 (1 of 1), and 1 more"))
  text = List.filled_by(others, i => "frame brake m{i + 1} errors brake\n").join("")
  expect "{outages_in(text + failed_send.repeat(32))[0]}".lines()[2].ends_with(end)
}

test "every witness is printed" {
  names = List.filled_by(200, i => "ecu{i}")
  outage = outages_in("frame brake 1 errors brake {names.join(" ")}\n".repeat(32))[0]
  expect "{outage}".lines()[3] == "  witnesses: " + names.map(name => "{name} (32)").join(", ")
}
