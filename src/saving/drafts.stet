// Saves a file all or nothing, by the same steps as `io.save_with`: write a hidden draft, sync it,
// rename it and sync its folder. `save_with` leaves the disk idle until the last byte is written,
// and this keeps it busy from the start.
part syncing

import io
import system { FileId, OpenFile, Stat }
import tasks
import ./destinations { RegularFile }
import ./modes { Access }
import ./written { Written }

// How many bytes apart two things happen, such as the ends of blocks.
pub type Step = Size where it > 0

const usual_sync_step = 4 << 20

// Where a draft is to go, and who may read it. If the new file is worked out from the old one,
// `based_on` is how that was before it was read. The save then fails if the old one has changed, or
// if another save of it is under way.
pub data Plan { file: RegularFile, access: Access, based_on: Stat? }

// A file that's being saved, which doesn't have its name yet. A sync begins whenever it has grown
// by `sync_step` bytes, so a small file gets only the last one.
pub type Draft { file: FileId, name: Text, sync_step: Step, number: Size }

// Writes a draft with `fill`, and puts it in the planned file's place unless that fails.
pub fn save<E>(plan: Plan, sync_step: Step = usual_sync_step, fill: fn(Draft) fails E | io.Error) {
  RegularFile { path, target, replaced, .. } = plan.file
  folder = open_folder(target)
  file = open_draft(folder, plan) catch reason {
    fail io.error(if reason is :busy { path } else { target }, reason)
  }

  draft = Draft { file: file.id(), name: path.display(), sync_step, number: Written.add_draft() }
  {
    draft.fill_and_sync(() => {
      fill(draft)
      if replaced is some(old_file) {
        modes.keep_special_bits(old_file, file) catch e { fail draft.error(e.reason) }
      }
    })

    expect_unchanged(path, plan.based_on)
    draft.publish()
  } catch e {
    _ = Disk.unlink(file)
    fail e
  }

  draft.sync_folder(folder)
}

// Fails if replacing the file would lose what someone else has done to it since it was read.
pub fn expect_unchanged(path: Path, based_on: Stat?) {
  if based_on is not none and io.stat(path) != based_on { fail io.error(path, :changed) }
}

// Opens the folder that a file is in.
fn open_folder(file: Path) -> OpenFile {
  match Disk.open_to_change(:path(file)) {
    :ok(folder) => folder
    :failed(reason) => fail io.error(file, reason)
  }
}

// Each of the disk's operations has an answer of its own type, so the two can't share a match.
fn open_draft(folder: OpenFile, plan: Plan) -> OpenFile {
  (name, mode) = (plan.file.name.bytes, plan.access.mode)
  if plan.based_on is not none {
    match Disk.draft_in_turn(folder, name, :writable, mode) {
      :ok(file) => file
      :failed(reason) => fail reason
    }
  } else {
    match Disk.draft(folder, name, :writable, mode) {
      :ok(file) => file
      :failed(reason) => fail reason
    }
  }
}

// Each byte is written once: this fails with `:exists`, and changes nothing, if any of these has
// been written before. So no core can spoil what another wrote, and a block of zeros just needs its
// space reserved, which reads as zeros and spares the disk from writing them.
pub fn Draft.write_at(self, at: Size, bytes: [u8]) {
  claim before Disk.write_at(_, start, data) {
    start == at and data == bytes and Written.try_add(@number, at, at + bytes.size) returned true
  }

  claim before Disk.reserve(_, start, size) {
    start == at
      and size == bytes.size
      and (every byte in bytes { byte == 0 })
      and Written.try_add(@number, at, at + bytes.size) returned true
  }

  claim if succeeds { Disk.write_at returned :done or Disk.reserve returned :done }

  if not Written.try_add(@number, at, at + bytes.size) { fail @error(:exists) }
  is_reserved = is_zeros(bytes) and Disk.reserve(@file, at, bytes.size) is :done
  if not is_reserved and Disk.write_at(@file, at, bytes) is :failed(reason) { fail @error(reason) }
  @note_growth(at, bytes.size)

  // A write never waits, so this is where the next sync gets to start, and Ctrl-C is noticed.
  if not tasks.yield_now() { fail @error(:canceled) }
}

simd fn is_zeros(bytes: [u8]) -> Bool { not bytes.is_empty() and bytes.all(byte => byte == 0) }

// What's cut off can be written again. No other core may be writing meanwhile.
pub fn Draft.cut_to(self, size: Size) {
  claim before Written.cut_to(_, end) { end == size and Disk.resize(size: size) returned :done }

  @file.resize(size) catch reason { fail @error(reason) }
  Written.cut_to(@number, size)
}

fn Draft.publish(self) {
  answer = Disk.publish(@file, false, false)
  if answer is :failed(reason) { fail @error(reason) }
  if answer is not :done { fail @cut_short(is_canceled: answer is :canceled) }
}

// The error for a wait that ended before the disk had answered.
fn Draft.cut_short(self, is_canceled: Bool) -> io.Error {
  @error(if is_canceled { :canceled } else { :other })
}

fn Draft.error(self, reason: system.FsError) -> io.Error { io.Error { path: @name, reason } }
