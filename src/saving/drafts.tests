import cores
import file_details
import sim
import system { FakeDisk }

with Fs, Disk, FileInfo, FileControl = FakeDisk.new()

// Saves a file that anyone may read.
pub fn save_to<E>(
  path: Path,
  sync_step: Step = usual_sync_step,
  fill: fn(Draft) fails E | io.Error,
) {
  file = destinations.regular_file_at(path) else panic("the test's output is a regular file")
  save(Plan { file, access: :usual, based_on: none }, sync_step, fill)
}

// Saves "newnewnewnew" as "out", with time for a sync after each word.
fn save_slowly() {
  save_to("out", sync_step: 2, draft => {
    for at in 0..12 by 3 {
      draft.write_at(at, "new")
      _ = tasks.sleep(1ms)
    }
  })
}

test "a draft is synced as it grows, and lasts once it's saved" {
  expect save_slowly() succeeds
  expect Disk.sync_yielding.calls.size > 2
  Disk.restart(each(0..10))
  expect io.read_text("out") == "newnewnewnew"
}

test "a sync that fails along the way fails the save, and the draft is removed" {
  io.save("out", "old")
  Disk.failing_syncs = 1
  expect save_slowly() fails io.Error { path: "out", .. }
  expect io.list_names(".") == ["out"]
  expect io.read_text("out") == "old"
}

test "whatever fails, and in any order, a save that succeeds lasts" {
  io.save("out", "old")
  is_saved = simulate(() => {
    save_slowly() catch _ { return false }
    true
  })

  Disk.restart(Sim.below(9))
  contents = io.read_text("out")
  expect contents == "newnewnewnew" or (contents == "old" and not is_saved)
}

test "a save follows a link, which stays a link" {
  file_details.make_symlink("out", "link")
  if each(true, false) { io.save("out", "old") }
  save_to("link", draft => draft.write_at(0, "new"))
  expect io.read_text("out") == "new" and file_details.link_target("link") == "out".bytes
}

test "a missing folder fails the save" {
  expect save_to("missing/out", _ => panic("there's no draft to fill")) fails io.Error {
    path: "missing/out",
    reason: :missing,
    ..,
  }
}

test "a disk that can't sync a folder can still save" {
  Disk.can_sync_folders = false
  expect save_slowly() succeeds
}

test "zeros are saved, whether or not the disk can reserve space" {
  io.save("out", "old contents")
  if each(true, false) { Disk.reserve.answer_next(:failed(:unsupported)) }
  save_to("out", draft => {
    draft.write_at(4, [0; 4])
    draft.write_at(0, [0, 0])
    draft.write_at(2, [0, 1])
  })

  Disk.restart(each(0..10))
  expect io.read("out") == [0, 0, 0, 1, 0, 0, 0, 0]
}

test "zeros that don't fit on the disk fail the save" {
  Fs.free_bytes = 10_000
  expect save_to("out", draft => draft.write_at(0, [0; 20_000])) fails io.Error {
    reason: :full,
    ..,
  }
}

test "no byte of a draft is written twice, unless it was cut off" {
  again = each("\0\0", "xy")
  save_to("out", draft => {
    draft.write_at(0, "abcd")
    expect draft.write_at(each(0, 1, 3), again) fails io.Error { reason: :exists, .. }
    draft.cut_to(2)
    draft.write_at(2, again)
  })

  expect io.read_text("out") == "ab{again}"
}

test "of several cores that write the same bytes, just one succeeds" {
  texts = ["aaaa", "\0\0\0\0", "cccc"]
  var outcomes = List<Bool>()
  simulate(only: [], () => save_to("out", draft => {
    outcomes = cores.map(texts, text => {
      draft.write_at(0, text) catch io.Error { reason: :exists, .. } { return false }
      true
    })
  }))

  expect outcomes.count(is_written => is_written) == 1
  expect io.read_text("out") == texts[outcomes.find(true) else panic("one was written")]
}

test "set-group-ID is only kept along with the group, and a sticky bit always is" {
  (group, expected) = each((1000, 0o3777), (7, 0o1777))
  io.make_folders("shared")
  file_details.chmod("shared", 0o777)
  io.save("shared/out", "old")
  file_details.chown("shared/out", 7, group)
  file_details.chmod("shared/out", 0o7777)
  (Disk.user, Disk.group) = (1000, 1000)
  save_to("shared/out", draft => draft.write_at(0, "new"))

  Disk.restart(each(0..10))
  expect file_details.metadata("shared/out", false) is some(saved)
    and (saved.group, saved.mode) == (1000, expected)
}

test "a save that can't keep set-group-ID fails, and leaves the old file" {
  io.save("out", "old")
  file_details.chmod("out", 0o2755)
  expect save_to("out", draft => {
    draft.write_at(0, "new")
    FileControl.chmod_in.answer_next(:failed(:denied))
  }) fails io.Error { path: "out", reason: :denied, .. }

  expect io.list_names(".") == ["out"] and io.read_text("out") == "old"
}
