import confinement { Outage, TimeAway }

const failed_send = "frame brake 120#0A errors brake\n"

fn outages_in(text: Str) -> List<Outage> { confinement.replay_text(text).outages }

test "a node that's only passive has no outage" {
  expect outages_in(failed_send.repeat(31)).is_empty()
}

test "outages that overlap each count their own time away" {
  door = "frame door 410#01 errors door\n".repeat(32)
  brake = "frame brake 120#0A errors brake door\n".repeat(32)
  outages = outages_in(door + brake + "recessive 1408")
  expect outages.map(outage => (outage.node, outage.line)) == [("door", 32), ("brake", 64)]
  expect outages[0].away == TimeAway { recovery_line: 65, frames: 32, conflicts: 32 }
  expect outages[1].away == TimeAway { recovery_line: 65, frames: 0, conflicts: 0 }
}

test "a node that goes bus-off twice has two outages" {
  outages = outages_in(failed_send.repeat(34) + "recessive 1408\n" + failed_send.repeat(32))
  expect outages.map(outage => outage.line) == [32, 67]
  expect outages[0].away == TimeAway { recovery_line: 35, frames: 2, conflicts: 2 }
  expect outages[1].away == TimeAway { recovery_line: none, frames: 0, conflicts: 0 }
}

test "only frames count as time away, and none after the recovery" {
  away = "frame dash 1\n# a comment\ndominant 6\nrecessive 11\nframe dash 1 errors engine\n"
  outages = outages_in(failed_send.repeat(32) + away + "recessive 1397\nframe brake 1")
  expect outages.map(outage => outage.away) == [TimeAway { recovery_line: 38, frames: 2 }]
}
