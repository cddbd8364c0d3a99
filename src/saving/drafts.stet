// Saves a file all or nothing, by the same steps as `io.save_with`: write a hidden draft, sync it,
// rename it and sync its folder. `save_with` leaves the disk idle until the last byte is written,
// and this keeps it busy from the start.
import file_details
import io
import system { FileId, OpenFile, Stat }
import tasks
import unix { Metadata }
import ./modes { Access }
import ./written { Written }

// How many bytes apart two things happen, such as the ends of blocks.
pub type Step = Size where it > 0

const grown = tasks.Notify.new()

// A file that's being saved, which doesn't have its name yet. A sync begins whenever it has grown
// by `sync_step` bytes, so a small file gets only the last one.
pub type Draft { file: FileId, name: Text, sync_step: Step, number: Size }

// Follows a link. Returns false, without calling `fill`, if `path` is no place for a regular file,
// as with a pipe or a device. Those are left to std's saves, which either handle them or say what's
// wrong. They're never left a file to create, since they can't be told its mode.
//
// If the new file is worked out from the old one, `based_on` is how that was before it was read.
// The save then fails if the old one has changed, or if another save of it is under way.
pub fn try_save<E>(
  path: Path,
  access: Access,
  based_on: Stat? = none,
  sync_step: Step = 4 << 20,
  fill: fn(Draft) fails E | io.Error,
) -> Bool {
  (folder, file, replaced) =
    create(path, access, is_in_turn: based_on is not none) else return false
  draft = Draft { file: file.id(), name: path.display(), sync_step, number: Written.add_draft() }
  {
    draft.fill_and_sync(() => {
      fill(draft)
      if replaced is some(old_file) {
        modes.keep_special_bits(old_file, file) catch e { fail draft.error(e.reason) }
      }
    })

    expect_unchanged(path, based_on)
    draft.publish()
  } catch e {
    _ = Disk.unlink(file)
    fail e
  }

  // Some disks can't sync a folder, and there the name lasts as well as they make it.
  as_cleanup(() => draft.sync(folder)) catch io.Error { reason: :invalid | :unsupported, .. } {}
  true
}

// Fails if replacing the file would lose what someone else has done to it since it was read.
pub fn expect_unchanged(path: Path, based_on: Stat?) {
  if based_on is not none and io.stat(path) != based_on { fail io.error(path, :changed) }
}

// The file that std would save to, if `path` is a link. The program's limits still apply to it.
fn target_of(path: Path) -> Path {
  if Disk.save_target(path) is :other(target) { system.any_path(target) } else { path }
}

// Returns the folder that `path` is in, a new draft there, and any file that it's to replace.
fn create(path: Path, access: Access, is_in_turn: Bool) -> (OpenFile, OpenFile, Metadata?)? {
  if is_special(path.display()) { return none }
  target = target_of(path)
  name = try target.name()
  existing = file_details.metadata(target, false)

  // std might follow this on a second try, and create the file.
  if existing?.kind == :link and io.stat(target) is none {
    fail io.Error {
      path: "{path.display()} (it's a link that this program can't follow)",
      reason: :denied,
    }
  }

  if is_special(target.display()) or (existing is some(stat) and stat.kind is not :file) {
    return none
  }

  folder = match Disk.open_to_change(:path(target)) {
    :ok(opened) => opened
    :failed(reason) => fail io.error(target, reason)
  }

  reason = if is_in_turn {
    match Disk.draft_in_turn(folder, name.bytes, :writable, access.mode) {
      :ok(file) => return (folder, file, existing)
      :failed(why) => why
    }
  } else {
    match Disk.draft(folder, name.bytes, :writable, access.mode) {
      :ok(file) => return (folder, file, existing)
      :failed(why) => why
    }
  }

  fail io.error(if reason is :busy { path } else { target }, reason)
}

// Whether a path names a folder or a device, even if there's nothing there.
fn is_special(path: Str) -> Bool {
  if path.ends_with("/") { return true }

  // One such as /dev/../tmp/out may be an ordinary file's, so what's there has to decide.
  if path.contains("/../") or path.contains("/./") or path.contains("//") { return false }
  path.starts_with("/sys/") or (path.starts_with("/dev/") and not path.starts_with("/dev/shm/"))
}

// Each byte is written once: this fails with `:exists`, and changes nothing, if any of these has
// been written before. So no core can spoil what another wrote, and a block of zeros just needs its
// space reserved, which reads as zeros and spares the disk from writing them.
pub fn Draft.write_at(self, at: Size, bytes: [u8]) {
  claim before Disk.write_at(_, start, data) {
    start == at and data == bytes and Written.try_add(@number, at, at + bytes.size) returned true
  }

  claim before Disk.reserve(_, start, size) {
    start == at
      and size == bytes.size
      and (every byte in bytes { byte == 0 })
      and Written.try_add(@number, at, at + bytes.size) returned true
  }

  claim if succeeds { Disk.write_at returned :done or Disk.reserve returned :done }

  if not Written.try_add(@number, at, at + bytes.size) { fail @error(:exists) }
  is_reserved = is_zeros(bytes) and Disk.reserve(@file, at, bytes.size) is :done
  if not is_reserved and Disk.write_at(@file, at, bytes) is :failed(reason) { fail @error(reason) }
  if at / @sync_step != (at + bytes.size) / @sync_step { grown.wake_all() }

  // A write never waits, so this is where the next sync gets to start, and Ctrl-C is noticed.
  if not tasks.yield_now() { fail @error(:canceled) }
}

simd fn is_zeros(bytes: [u8]) -> Bool { not bytes.is_empty() and bytes.all(byte => byte == 0) }

// What's cut off can be written again. No other core may be writing meanwhile.
pub fn Draft.cut_to(self, size: Size) {
  claim before Written.cut_to(_, end) { end == size and Disk.resize(size: size) returned :done }

  @file.resize(size) catch reason { fail @error(reason) }
  Written.cut_to(@number, size)
}

// Calls `fill`, syncing as the file grows, and then makes all of the file durable.
fn Draft.fill_and_sync<E>(self, fill: fn() fails E | io.Error) {
  (_, is_sync_under_way) = tasks.all(
    () => {
      fill()
      tasks.cancel_siblings()
    },
    () => @sync_as_it_grows(),
  )

  // The next call only reports on a sync that's under way, which may have missed the last writes.
  if is_sync_under_way { @sync(@file) }
  @sync(@file)
}

// Runs until it's canceled, and returns whether that left a sync running.
fn Draft.sync_as_it_grows(self) -> Bool {
  var synced = 0
  while grown.wait_until(forever, () => @size() / @sync_step > synced / @sync_step) {
    synced = @size()
    @sync(@file) catch io.Error { reason: :canceled, .. } { return true }
  }

  false
}

fn Draft.size(self) -> Int {
  @file.size() catch reason { fail @error(reason) }
}

// Syncs the draft or its folder. Unlike `OpenFile.sync`, it lets the writing go on meanwhile.
fn Draft.sync(self, handle: OpenFile) {
  match Disk.sync_yielding(handle, true) {
    :done => {}
    :failed(reason) => fail @error(reason)
    :canceled => fail @error(:canceled)
    :timed_out | :malformed => fail @error(:other)
  }
}

fn Draft.publish(self) {
  match Disk.publish(@file, false, false) {
    :done => {}
    :failed(reason) => fail @error(reason)
    :canceled => fail @error(:canceled)
    :timed_out | :malformed => fail @error(:other)
  }
}

fn Draft.error(self, reason: system.FsError) -> io.Error { io.Error { path: @name, reason } }
