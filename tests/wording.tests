import confinement

test "a timeline prints its changes and conflicts in order, and then each node" {
  failures = "frame brake 120#0A errors brake dash\n".repeat(32)
  text = failures + "frame brake 121#00\nrecessive 1500\n" + failures + "recessive 30"
  expect "{confinement.replay_text(text)}".lines() == [
    "line 16: brake error-active -> error-passive (tx 128, rx 0) on frame 120#0A from brake, with errors at brake, dash",
    "line 32: brake error-passive -> bus-off (tx 256, rx 0) on frame 120#0A from brake, with errors at brake, dash",
    "line 33: conflict: brake takes part in a frame while bus-off",
    "line 34: brake bus-off -> error-active (tx 0, rx 0) on recessive run 128, which ends at this line's bit 1408",
    "line 50: brake error-active -> error-passive (tx 128, rx 0) on frame 120#0A from brake, with errors at brake, dash",
    "line 66: brake error-passive -> bus-off (tx 256, rx 0) on frame 120#0A from brake, with errors at brake, dash",
    "at the end: brake is bus-off (tx 256, rx 0), and has seen 2 of 128 recessive runs",
    "at the end: dash is error-active (tx 0, rx 63)",
  ]
}

test "a good frame is printed without a list of errors" {
  replayed = confinement.replay_text("frame brake 1 errors brake\n".repeat(16) + "frame brake 2")
  expected = "line 17: brake error-passive -> error-active (tx 127, rx 0) on frame 2 from brake"
  expect "{replayed}".lines()[1] == expected
}

test "a frame's conflicts are printed before its changes, and ties stay in their order" {
  silence = "frame door 1 errors door\n".repeat(32)
  text =
    silence + "frame engine 2 errors wiper dash\n".repeat(127) + "frame door 3 errors dash wiper"
  expect "{confinement.replay_text(text)}".lines()[2..5] == [
    "line 160: conflict: door takes part in a frame while bus-off",
    "line 160: wiper error-active -> error-passive (tx 0, rx 128) on frame 3 from door, with errors at dash, wiper",
    "line 160: dash error-active -> error-passive (tx 0, rx 128) on frame 3 from door, with errors at dash, wiper",
  ]
}
