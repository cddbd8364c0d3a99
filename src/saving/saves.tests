import system { FakeDisk }

with Fs, Disk, FileInfo, FileControl = FakeDisk.new()

test "a device and a folder are left to std's saves" {
  file_details.make_symlink(each("/dev/null", "/dev/new"), "link")
  path: Path = each("link", "/dev/null", "/dev/new", "missing/", "missing/.")
  expect for_dump(path, none) is :special(_, _)
}

test "a link that only std could follow doesn't replace an original that has changed" {
  io.save("in", "old")
  file_details.make_symlink("in", "link")
  Disk.save_target.answer_next(:same)
  save = for_rebuild("link", "in")
  expect save is :special(_, _)
  expect save.all_or_nothing(write => {
    write(0, "new")
    io.save("in", "changed")
  }) fails io.Error { reason: :changed, .. }

  expect io.read_text("in") == "changed"
}
