== loose-connector.trace
line 21: brake error-active -> error-passive (tx 128, rx 0) on frame 120#10 from brake, with errors at brake, engine, dash
line 37: brake error-passive -> bus-off (tx 256, rx 0) on frame 120#20 from brake, with errors at brake, engine, dash
line 44: brake bus-off -> error-active (tx 0, rx 0) on recessive run 128, which ends at this line's bit 22
at the end: engine is error-active (tx 0, rx 30)
at the end: brake is error-active (tx 0, rx 0)
at the end: dash is error-active (tx 0, rx 30)
== noisy-line.trace
line 17: door error-active -> error-passive (tx 128, rx 0) on frame 410#01 from door, with errors at door
line 33: door error-passive -> bus-off (tx 256, rx 0) on frame 410#01 from door, with errors at door
line 41: conflict: door takes part in a frame while bus-off
at the end: door is bus-off (tx 256, rx 0), and has seen 2 of 128 recessive runs
