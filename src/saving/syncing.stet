// Makes a draft durable, starting while it's still being written.
part of drafts

const grown = tasks.Notify.new()

// Starts a sync if these bytes took the file past a multiple of `sync_step`.
fn Draft.note_growth(self, at: Size, size: Size) {
  if at / @sync_step != (at + size) / @sync_step { grown.wake_all() }
}

// Calls `fill`, syncing as the file grows, and then makes all of the file durable.
fn Draft.fill_and_sync<E>(self, fill: fn() fails E | io.Error) {
  (_, is_sync_under_way) = tasks.all(
    () => {
      fill()
      tasks.cancel_siblings()
    },
    () => @sync_as_it_grows(),
  )

  // The next call only reports on a sync that's under way, which may have missed the last writes.
  if is_sync_under_way { @sync(@file) }
  @sync(@file)
}

// Runs until it's canceled, and returns whether that left a sync running.
fn Draft.sync_as_it_grows(self) -> Bool {
  var synced = 0
  while grown.wait_until(forever, () => @size() / @sync_step > synced / @sync_step) {
    synced = @size()
    @sync(@file) catch io.Error { reason: :canceled, .. } { return true }
  }

  false
}

fn Draft.size(self) -> Int {
  @file.size() catch reason { fail @error(reason) }
}

// Syncs the draft or its folder. Unlike `OpenFile.sync`, it lets the writing go on meanwhile.
fn Draft.sync(self, handle: OpenFile) {
  answer = Disk.sync_yielding(handle, true)
  if answer is :failed(reason) { fail @error(reason) }
  if answer is not :done { fail @cut_short(is_canceled: answer is :canceled) }
}

// Some disks can't sync a folder, and there the name lasts as well as they make it.
fn Draft.sync_folder(self, folder: OpenFile) {
  as_cleanup(() => @sync(folder)) catch io.Error { reason: :invalid | :unsupported, .. } {}
}
