# Notes

## Open questions
SPEC.md leaves these open. Each has the answer that the package gives today.

1. **What does a trace look like?** There's no format and no sample, so the package has its own, which README.md gives.
2. **Does a frame's own tail count toward recovery?** On CAN each frame ends in 11 recessive bits, but this bus is invented. Only the recessive bits that the trace records count, and a frame breaks the run in progress.
3. **Is a long recessive stretch one run or several?** Several, which don't overlap: 22 bits are two runs, and 1,408 are all 128.
4. **Who gets a success when a frame had an error somewhere?** Every node at which the trace records no error, even if the sender had one. A success comes off the counter for the node's part in the frame: transmit for the sender, and receive for the others.
5. **What if the trace has a bus-off node sending, or seeing an error?** Its counters stay as they are, the other nodes count the frame as usual, and the timeline lists it as a conflict. Refusing the trace would hide the very fault that an engineer is looking for.
6. **Which frame causes a recovery?** None does, so the timeline gives the line and the bit that completed the 128th run.
8. **Should a trace have to declare its nodes?** It doesn't, and capitals matter. So `frame brake 1 errors Brake` is a success for brake and a receive error at a new node, and the only sign is that node's name in the timeline.
9. **Should each printed change list all of its frame's errors?** It does, so that each line can be read alone. But noise that 110 nodes all saw turned a trace of 1.4 MB into 208 MB of text. The list could be printed once for each frame.

## Rules that must always hold
1. My node's counters are exact: 8 more for a transmit error, 1 more for a receive error, 1 less for a success, and never below zero.
2. Its state follows from its counters alone: bus-off if transmit is above 255, or else passive if either is above 127, or else active.
3. A bus-off node comes back on its 128th complete run of 11 recessive bits, no sooner and no later, and it's then active with both counters at zero.
4. Only its own transmit error takes a node off the bus.
5. The timeline has every change of state, in order, with what caused it, and has no others.
6. A trace that can't be read is reported. It never passes for a healthy bus, and never hides the other traces.
7. My traces are only read, and nothing outside the folder is.
8. If a good trace file is cut at any byte, I get either a refusal or the timeline of the whole lines before the cut. Part of a line never counts as an event.
9. A file with no events never gets a timeline.

## Other rules
- Every node starts each trace error-active, with both counters at zero. Traces don't affect each other.
- The receive counter has no ceiling, and a success only ever takes 1 off it.
- A dominant bit or a frame loses the unfinished run, but not the runs that were complete.
- Changes that happen at the same moment are listed in the order that the trace first named their nodes.
- The conflicts of one frame are listed in the order that its line names them, so the sender's comes first.
- A printed timeline has a line's conflicts before its changes.
- Any Unicode space parts two words, even a no-break space.
- Line and paragraph separators, and marks that change the direction of text, are refused as control characters, even in a comment.
- Byte order marks at the very start of a trace are ignored.
