// A replay that runs out of memory takes the whole program with it, and every other trace's report.
import confinement
import tasks

// Counts the changes in a trace. The test fails if the replay needs more memory than this.
fn count_changes_within(memory: Int, text: Str) -> Size {
  tasks.isolated(limits: tasks.Limits { memory }, () => confinement.replay_text(text).changes.size)
}

// Noise that every listener sees takes them all to 127. After that, each bad frame makes them all
// passive, and each good one makes them all active again.
fn noisy_bus(listeners: Int, content: Str, swings: Int) -> Text {
  names = List.filled_by(listeners, i => "ecu{i}")
  bad = "frame engine {content} errors {names.join(" ")}\n"
  bad.repeat(127) + "{bad}frame engine {content}\n".repeat(swings)
}

test "noise that a large bus all sees at once doesn't fill the memory" {
  expect count_changes_within(16 << 20, noisy_bus(110, "1", 100)) == 22_000
}

type Listeners = Int where 1 <= it <= 200
type Swings = Int where 1 <= it <= 20
type ContentBytes = Int where 1 <= it <= 5000

test "memory grows with the trace and with its changes, and not with one times the other" (
  listeners: Listeners,
  content_bytes: ContentBytes,
  swings: Swings,
) {
  text = noisy_bus(listeners, "x".repeat(content_bytes), swings)
  changes = 2 * swings * listeners
  expect count_changes_within((1 << 20) + 4 * text.size + 500 * changes, text) == changes
}
