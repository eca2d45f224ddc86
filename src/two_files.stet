// Does for two files what io.update does for one, and takes the same turns as it does.
//
// An io.update can't be run inside another, so this uses the steps that it's made of. A file's turn
// is its draft: a hidden file beside it, which gets the new contents and then takes its name.
import file_changes { Snapshot }
import file_details
import io
import sockets
import system { Disk, FileId, FsError, OpenFile }
import tasks

// A save failed after a file had been replaced, and that file couldn't be put back.
pub data NotUndone { cause: io.Error }

// `target` is where `path` leads, if that's a link. `held` is what the file had when its turn came.
// Once the draft has its name, there's nothing for the cleanup to remove.
unique type Turn { path: Path, target: Path, held: List<u8>, draft: Draft }

unique type Draft { folder: OpenFile, file: OpenFile, id: FileId } cleanup Disk.unlink(id)

fn wait_for_draft(target: Path) -> Draft {
  name = target.name() else fail FsError.is_folder
  folder = match Disk.open_to_change(:path(target)) {
    :ok(opened) => opened
    :failed(reason) => fail reason
  }

  loop {
    match Disk.draft_in_turn(folder, name.bytes, :writable, none) {
      :ok(file) => return Draft { folder, id: file.id(), file }
      :failed(:busy) => if tasks.sleep(2ms) is not :woke { fail FsError.canceled }
      :failed(reason) => fail reason
    }
  }
}

fn take_turn(path: Path) -> Turn {
  target = file_details.resolve_link(path)
  draft = wait_for_draft(target) catch reason { fail io.error(path, reason) }
  Turn { path, target, held: io.read(path), draft }
}

fn Turn.write(self, bytes: [u8]) {
  if bytes == @held { return }

  {
    @draft.file.write_at(0, bytes)
    @draft.file.sync()
  } catch reason {
    fail io.error(@path, reason)
  }
}

// Other programs, such as a text editor, don't wait for a turn.
fn Turn.require_unchanged(self) {
  if io.read(@path) != @held { fail io.error(@path, :changed) }
}

// A file that needs no change isn't replaced. Its name is still synced, in case the run that last
// saved it was killed first.
fn Turn.publish(self, bytes: [u8]) {
  if bytes != @held {
    match Disk.publish(@draft.file, even_if_canceled: true, stays_open: true) {
      :done => {}
      :failed(reason) => fail io.error(@path, reason)
      :timed_out | :canceled | :malformed => fail io.error(@path, :other)
    }
  }

  io.sync_parent(@target) catch e { fail io.error(@path, e.reason) }
}

// Puts back what the file held, if it was replaced. Its turn ended then, so this takes another, and
// fails if some other run has edited it since.
fn Turn.undo(self, bytes: [u8]) {
  if bytes == @held { return }

  now = io.read(@path)
  if now == @held { return }
  if now != bytes { fail io.error(@path, :changed) }
  Snapshot { bytes: now }.replace_if_unchanged(@path, @held)
}

// A reader may have no right to make a draft, so it's kept from between the two saves by a lock on
// the file itself. A pipe, or a file on some shared disks, can't have one.
fn lock_if_possible(file: io.File, shared: Bool) {
  file.lock(shared: shared) catch io.Error { reason: :unsupported, .. } {}
}

fn is_still_at(file: io.File, path: Path) -> Bool {
  io.stat(path) is some(found) and found.is_same_file(file.stat())
}

// Returns what two files, in either order, held at one time that wasn't between an update's saves.
pub fn read(one: Path, other: Path) -> (List<u8>, List<u8>) {
  claim never uses files except [files.read, io.File.lock]

  loop {
    (one_file, other_file) = (io.open(one), io.open(other))
    lock_if_possible(one_file, shared: true)
    lock_if_possible(other_file, shared: true)
    contents = (one_file.read_all(), other_file.read_all())

    // A save puts a new file at the name, which these locks don't cover.
    if is_still_at(one_file, one) and is_still_at(other_file, other) { return contents }
  }
}

// Saves what `change` makes of the two files' contents, or else leaves both as they were. A crash
// can leave `first` saved and `last` not, but never the reverse.
//
// Every caller has to give a pair in the same order, or two runs could wait for each other forever.
pub fn update<E>(first: Path, last: Path, change: fn([u8], [u8]) -> (List<u8>, List<u8>) fails E) {
  // Neither file is replaced until both drafts have been written out.
  claim before Turn.publish(_, _) { Turn.write.calls.size == 2 and not (Turn.write failed) }

  // The turn that ends last is taken first, so that it keeps other pairs of saves out throughout.
  last_turn = take_turn(last)
  first_turn = take_turn(first)
  (first_bytes, last_bytes) = change(first_turn.held, last_turn.held)

  // A read-only folder or a full disk is found out before either file is replaced.
  first_turn.write(first_bytes)
  last_turn.write(last_bytes)

  readers_gate = io.open_to_write(last, create: false)
  lock_if_possible(readers_gate, shared: false)
  first_turn.require_unchanged()
  last_turn.require_unchanged()

  sockets.ignore_signals([:int, :term, :hup, :quit], () => {
    {
      first_turn.publish(first_bytes)
      last_turn.publish(last_bytes)
    } catch cause {
      {
        last_turn.undo(last_bytes)
        first_turn.undo(first_bytes)
      } catch _ {
        fail NotUndone { cause }
      }

      fail cause
    }
  })
}
