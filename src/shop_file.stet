// The file that a shop is kept in, which one game has open at a time.
//
// The lock is on the file itself, so it covers every path that leads there, and nothing is left
// beside it. But a save puts a new file in the old one's place. So the new one is locked before it
// gets the name, and a game only ever replaces the file that it has locked. Other programs ignore
// the lock, so the file also has to have the bytes that the game left there.
import file_changes { SaveOptions }
import file_details
import io
import system { Disk, FsError, OpenFile }
import ./game { SavedGame }
import ./shop_format { Unreadable }

pub type Trouble =
  | cant_open(FsError)
  | unreadable(Unreadable)
  | cant_save(FsError)
  | in_use
  | taken_over  // Another file is in its place, or something has written to it.

pub Trouble is Shown {
  fn text(self) -> LogLine {
    match self {
      :cant_open(reason) => "the shop can't be opened: {reason}"
      :unreadable(reason) => reason.text
      :cant_save(reason) => "the shop can't be saved: {reason}"
      :in_use => "another game has this shop open"
      :taken_over => "another game or program has taken over this file"
    }
  }
}

pub type ShopFile {
  path: Path,
  held: Held?,  // It's none until a missing file has been saved.

  // The game in the file as this build encodes it, which tells whether there's anything to save.
  // The held bytes can't, since an older build wrote other bytes for the same game.
  last_saved: List<u8> = [],
}

// The file that this game has locked, and the bytes that it found there or last left there.
data Held { file: io.File, bytes: List<u8> }

// Returns the game that the file holds too, which is none if it's missing or empty.
pub fn ShopFile.open(path: Path) -> (ShopFile, SavedGame?) fails Trouble {
  held = lock_and_read(path) catch io.Error(error) {
    if error.reason is not :missing { fail Trouble.cant_open(error.reason) }
    return (ShopFile { path, held: none }, none)
  }

  if held.bytes.is_empty() { return (ShopFile { path, held }, none) }

  bytes = copy held.bytes
  saved = shop_format.decode(bytes) catch reason { fail Trouble.unreadable(reason) }
  var file = ShopFile { path, held, last_saved: shop_format.encode(saved) }
  file.write_if_untouched(bytes)  // This shows at once whether the shop can be saved.
  (file, saved)
}

fn lock_and_read(path: Path) -> Held {
  file = open_locked(path, create: false)

  // A file of some other kind may be far too large to read.
  if file.read_exact(0, shop_format.signature.size) is some(start)
      and start != shop_format.signature.bytes {
    fail Trouble.unreadable(:not_a_shop)
  }

  bytes = file.read_all()
  Held { file, bytes }
}

pub fn ShopFile.save(edit self, saved: SavedGame) fails Trouble {
  encoded = shop_format.encode(saved)
  if encoded == @last_saved { return }
  @write_if_untouched(encoded)
  @last_saved = encoded
}

fn ShopFile.write_if_untouched(edit self, take bytes: List<u8>) fails Trouble {
  // Nothing is replaced or removed unless the latest look found it as this game left it.
  claim before file_changes.PendingFile.commit(_) { last ShopFile.is_untouched returned true }
  claim before io.remove(_, _) { last ShopFile.is_untouched returned true }

  {
    // A missing file starts out empty, so that there's something to lock.
    is_missing = io.stat(@path) is none
    if is_missing {
      @held = Held { file: open_locked(@path, create: true), bytes: [] }
    }

    if not @is_untouched() { fail Trouble.taken_over }

    target = file_details.resolve_link(@path)
    file = @swap_in_new_file(target, bytes) catch e {
      if is_missing and @is_untouched() { io.remove(target) }
      fail e
    }

    @held = Held { file, bytes }
  } catch io.Error(error) {
    fail Trouble.cant_save(error.reason)
  }
}

// Puts a new file in the target's place, as `io.save` does, and returns it locked.
fn ShopFile.swap_in_new_file(self, target: Path, bytes: [u8]) -> io.File {
  file_details.with_parent(target, (folder, name) => {
    file_changes.with_uncommitted_file_in(folder, name, SaveOptions {}, pending => {
      lock(pending.file, :shared)
      pending.file.write_at(0, bytes) catch reason { fail folder.error(name, reason) }

      // Syncing is the slow part of a commit, so it's done before the last look at the old file.
      if Disk.sync(pending.file, true) is :failed(reason) { fail folder.error(name, reason) }
      if not @is_untouched() { fail Trouble.taken_over }
      pending.commit()

      // The pending file is about to be closed, so a second handle has to share its lock.
      file = folder.open(name)
      lock(file.handle, :shared)
      file
    })
  })
}

// Says that the path leads to nothing, or else to the file that this game has locked, with the
// bytes that it left there.
fn ShopFile.is_untouched(self) -> Bool {
  found = io.stat(@path) else return true
  @held is some(held)
    and held.file.stat().is_same_file(found)
    and found.size == held.bytes.size  // Some other file may be far too large to read.
    and held.file.read_all() == held.bytes
}

fn open_locked(path: Path, create: Bool) -> io.File {
  file = io.open_to_write(path, create, durable: false)
  if file.stat().kind is not :file { fail file.error(:not_file) }
  lock(file.handle, :exclusive)
  file
}

// A game that's opening the shop asks for an exclusive lock, so either kind keeps it out.
fn lock(file: OpenFile, kind: system.Lock) fails Trouble {
  match Disk.lock(file, 0, 1, kind) {
    :done => {}
    :failed(:busy) => fail Trouble.in_use
    :failed(reason) => fail Trouble.cant_save(reason)
  }
}
