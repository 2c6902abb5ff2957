== loose-connector.trace
line 37: brake went bus-off
  climb: from line 6, 32 of 32 sends failed, 0 with no witness
  identifiers: 120 (32 of 32)
  witnesses: engine (32), dash (32)
  away: until line 44 (frames 2, conflicts 0)
== noisy-line.trace
line 33: door went bus-off
  climb: from line 2, 32 of 32 sends failed, 32 with no witness
  identifiers: 410 (32 of 32)
  witnesses: none
  away: to the end (frames 1, conflicts 1)
