// A file that changes while it's being read is refused, since what was read may be of no recording.
import confinement { Report }
import file_details
import grants
import system { FakeDisk, FileTime, OpenFile }
import ./helpers { failed_send, file_timeline, folder_reports, replayed_report, timeline_for }

with Fs, Disk, FileInfo, FileControl = FakeDisk.new()

// The comment makes this as long as a failed send. So one can be written over the other without
// changing the file's size, and a mixture of the two has only good lines.
const padded_send = "frame brake 120#0A # no errors.\n"

expect padded_send.size == failed_send.size

// Another program, which writes over the file `a` in place once this many bytes have been read.
// It then gives the file this modification time, if there is one.
type Meddler { after_bytes: Int, contents: List<u8>?, modified: FileTime? = none }

Meddler is Disk {
  forward open, open_like, open_to_change, open_above, save_target, draft, draft_in_turn, draft_like
  forward create_to_replace, publish, copy_range, read_at, write_at, sync, sync_yielding, resize
  forward reserve, truncate_and_reopen, size, stat_file, lock, is_locked, sync_parent, unlink
  forward keep_open, free_space, close, real_path

  fn read_at_yielding(edit self, f: OpenFile, at: Int, edit into: [u8]) -> Disk.read_at_yielding {
    if at >= @after_bytes and @contents.take() is some(contents) {
      Fs.write_file("a", contents)
      if @modified is some(time) { set_time(time) }
    }

    Disk.read_at_yielding(f, at, edit into)
  }
}

fn set_time(time: FileTime) {
  file_details.set_times("a", time, time) catch e { panic("the file's time can be set: {e}") }
}

fn reports_despite(meddler: Meddler) -> List<Report> {
  with Disk = copy meddler { folder_reports() }
}

const changed = Report { name: "a", verdict: :failed(:changed) }

// Replays `a` with its folder and then alone, and expects both to be refused as changed.
fn expect_changed(text: Str, meddler: Meddler) {
  Fs.write_file("a", text)
  expect reports_despite(meddler) == [changed]

  Fs.write_file("a", text)
  with Disk = copy meddler { expect file_timeline("a") fails :changed }
}

test "a file that's overwritten during its replay doesn't pass for a healthy bus" {
  (good, failed) = (padded_send.repeat(100_000), failed_send.repeat(32))
  Fs.write_file("a", concat([good, failed]))
  Fs.write_file("b", failed)
  reports =
    reports_despite(Meddler { after_bytes: good.size / 2, contents: concat([failed, good]) })
  expect reports[0].verdict is :failed(problem)
    and "{problem}" == "it changed while it was being read"
  expect reports[0].partial is none
  expect reports[1..] == [replayed_report("b", failed)]
}

test "a file that's added to, cut down or spoiled when half of it has been read is refused" {
  set_time_limit(120s)
  text = padded_send.repeat(100_000)
  spoiled = padded_send.repeat(89_999) + "frake" + text[padded_send.size * 89_999 + 5..]
  contents = each(text + failed_send, padded_send.repeat(10), spoiled)
  expect_changed(text, Meddler { after_bytes: text.size / 2, contents: copy contents.bytes })
}

test "the same file replays if it's left untouched" {
  expect timeline_for(padded_send.repeat(100_000)).nodes["brake"].transmit_errors == 0
}

// Each of these fills more than one of the pieces that a file is read in.
const padding = "# {"x".repeat(997)}\n".repeat(70)

// A file for each answer that one can get. No two have the same size.
const recordings: List<Text> = [
  failed_send + padding + failed_send,
  padded_send + padding + "frame brake",
  padded_send + padding + "frake\n" + padding,
  padded_send + padding + "x".repeat(confinement.default_max_line_bytes + 1),
  padding,
]

test "whatever a file held, whatever is written over it and whenever, it's refused as changed" {
  (text, contents) = (each(recordings), each(recordings + [""]))
  expect_changed(text, Meddler { after_bytes: each(0, 1), contents: copy contents.bytes })
}

test "a change is seen up to the very end of the read" {
  text = each(recordings[..2])
  expect_changed(text, Meddler { after_bytes: text.size, contents: copy text.bytes })
}

test "a new size is enough, and so is a new time, whether it's earlier or later" {
  (added, seconds, nanos) = each(("\n", 0, 0), ("", 0, 1), ("", 1, 0), ("", -1, 0))
  Fs.write_file("a", failed_send)
  set_time(FileTime.from_seconds(1000))
  meddler = Meddler {
    after_bytes: 0,
    contents: concat([failed_send, added]),
    modified: FileTime.from_seconds(1000 + seconds, nanos),
  }

  expect reports_despite(meddler) == [changed]
}

test "a file that's unchanged is replayed, by its name or a link, while another changes" {
  Fs.write_file("a", padded_send)
  Fs.write_file("b", failed_send)
  file_details.make_symlink("b", "latest")
  folder = grants.fake_folder()
  with Disk = (Meddler { after_bytes: 0, contents: copy padding.bytes }) {
    expect confinement.replay_file(folder.readable, each("b", "latest"))
      == confinement.replay_text(failed_send)
  }
}

test "a handle that's limited to some names, or to a size, can still replay a file" {
  Fs.write_file("a", failed_send)
  folder = grants.fake_folder().restrict_to(["a"]).with_max_file_size(failed_send.size)
  expect confinement.replay_file(folder.readable, "a") == confinement.replay_text(failed_send)
}

test "a file gets no timeline if the disk fails as it's looked at, before or after the read" {
  Fs.write_file("a", each(failed_send, failed_send + "frake\n", failed_send + "frame"))
  folder = grants.fake_folder()
  if each(false, true) {
    stat = folder.readable.stat("a") else panic("the file is there")
    Fs.stat_path.answer_next(:ok(stat))
  }

  Fs.stat_path.answer_next(:failed(:other))
  expect confinement.replay_folder(folder.readable) is [report]
    and report.verdict is :failed(:unreadable(_))
    and report.partial is none
}

test "a subfolder that's being recorded to gets no report" {
  Fs.write_file("day1/a", failed_send)
  folder = grants.fake_folder()
  stat = folder.readable.stat("day1") else panic("the folder is there")
  Fs.stat_path.answer_next(:ok(system.Stat { ..stat, modified: FileTime.from_seconds(1000) }))
  expect confinement.replay_folder(folder.readable).is_empty()
}

test "a file that's removed after the first look has changed, but one that's denied hasn't" {
  Fs.write_file("a", failed_send)
  folder = grants.fake_folder()
  stat = folder.readable.stat("a") else panic("the file is there")
  Fs.stat_path.answer_next(:ok(stat))
  expect confinement.replay_file(folder.readable, "gone") fails :changed

  Fs.denied.push("a")
  Fs.stat_path.answer_next(:ok(system.Stat { ..stat, size: stat.size + 1 }))
  expect confinement.replay_file(folder.readable, "a") fails :unreadable(error)
    and error.reason == :denied
}
