// A file that changes while it's being read is refused, since what was read may be of no recording.
import confinement { Report }
import grants
import system { At, FakeDisk, OpenFile }

with Fs, Disk, FileInfo, FileControl = FakeDisk.new()

const failed_send = "frame brake 120#0A errors brake\n"
const good_send = "frame brake 120#0A # no errors.\n"

// Another program, which writes over the file `a` in place once this many bytes have been read.
type Meddler { after_bytes: Int, contents: List<u8>? }

Meddler is Disk {
  forward open, open_like, open_to_change, open_above, save_target, draft, draft_in_turn, draft_like
  forward create_to_replace, publish, copy_range, read_at, write_at, sync, sync_yielding, resize
  forward reserve, truncate_and_reopen, size, stat_file, lock, is_locked, sync_parent, unlink
  forward keep_open, free_space, close, real_path

  fn read_at_yielding(edit self, f: OpenFile, at: Int, edit into: [u8]) -> Disk.read_at_yielding {
    if at >= @after_bytes and @contents.take() is some(contents) { Fs.write_file("a", contents) }
    Disk.read_at_yielding(f, at, edit into)
  }
}

test "a file that's overwritten during its replay doesn't pass for a healthy bus" {
  (good, failed) = (good_send.repeat(100_000), failed_send.repeat(32))
  Fs.files["a"] = concat([good, failed])
  Fs.files["b"] = copy failed.bytes
  reports = with Disk = Meddler { after_bytes: good.size / 2, contents: concat([failed, good]) } {
    confinement.replay_folder(grants.fake_folder().readable)
  }

  expect reports[0].verdict is :failed(problem)
    and "{problem}" == "it changed while it was being read"
  expect reports[0].partial is none
  expect reports[1..] == [Report { name: "b", verdict: :replayed(confinement.replay_text(failed)) }]
}
