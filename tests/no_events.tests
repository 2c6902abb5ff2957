// A recording that never began mustn't pass for a bus that had no trouble.
import confinement
import system { FakeDisk }
import ./helpers { failed_send, refusal_of, timeline_for }

with Fs, Disk, FileInfo, FileControl = FakeDisk.new()

test "a file that recorded nothing doesn't pass for a bus with no trouble" {
  expect refusal_of(each("", "# bench run 4\n\n")) == "it has no events"
}

test "a stretch of no bits is an event" {
  timeline = timeline_for("recessive 0\r\n")
  expect timeline.nodes.is_empty() and timeline.changes.is_empty()
}

// Lines that record nothing, and events that leave no more mark on a timeline than those do.
const idle_lines: List<Text> = ["", "\n", "\r\n", " \t\u{a0}\n", "# frame brake 1\n"]
const slight_events: List<Text> = ["recessive 0\r\n", "dominant 0\n", "recessive 11 # idle\n"]

test "a file gets a timeline exactly when it has an event, wherever that is" {
  event = each(["", failed_send] + slight_events)
  text = each("", "\u{feff}\n") + each(idle_lines) + event + each(idle_lines) + each(idle_lines)
  if event.is_empty() {
    expect refusal_of(text) == "it has no events"
  } else {
    expect timeline_for(text) == confinement.replay_text(text)
  }
}
