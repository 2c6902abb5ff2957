// A recording that was cut off mustn't pass for a whole trace.
import confinement { Timeline }
import grants
import system { FakeDisk }

with Fs, Disk, FileInfo, FileControl = FakeDisk.new()

const failed_send = "frame brake 120#0A errors brake\n"

fn replay(contents: [u8]) -> Timeline {
  Fs.files["a"] = copy contents
  confinement.replay_file(grants.fake_folder().readable, "a")
}

// Returns the problem as it prints, or none if the file is replayed.
fn refusal_of(contents: [u8]) -> Text? {
  _ = replay(contents) catch problem { return "{problem}" }
  none
}

fn cut_off_at(line: Size) -> Text {
  "line {line}: it has no line ending, so the trace may have been cut off"
}

test "a failed frame that's cut short doesn't pass for a good one" {
  whole = replay(failed_send.repeat(17))
  expect whole.changes.map(change => (change.line, change.to)) == [(16, :error_passive)]
  expect whole.nodes["brake"].transmit_errors == 136

  expect refusal_of(failed_send.repeat(16) + "frame brake 120#0A") == cut_off_at(17)
}
