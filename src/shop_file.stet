// The file that a shop is kept in, which one game has open at a time.
//
// The lock is on the file itself, so it covers every path that leads there, and nothing is left
// beside it. But a save puts a new file in the old one's place. So the new one is locked before it
// gets the name, and a game only ever replaces the file that it has locked. Other programs ignore
// the lock, so the file also has to have the bytes that the game left there.
import file_changes { SaveOptions }
import file_details
import io
import system { Disk, FsError, OpenFile }
import ./game { SavedGame }
import ./shop_format { Unreadable }

pub type Trouble =
  | cant_open(FsError)
  | unreadable(Unreadable)
  | cant_save(FsError)
  | in_use
  | replaced

pub Trouble is Shown {
  fn text(self) -> LogLine {
    match self {
      :cant_open(reason) => "the shop can't be opened: {reason}"
      :unreadable(reason) => reason.text
      :cant_save(reason) => "the shop can't be saved: {reason}"
      :in_use => "another game has this shop open"
      :replaced => "another game or program has taken over this file"
    }
  }
}

pub type ShopFile {
  path: Path,
  locked: io.File? = none,  // It's none until a missing file has been saved.
  on_disk: List<u8> = [],   // The bytes that this game found there, or last left there.
  contents: List<u8> = [],  // The game that they hold, as this build would write it.
}

// Returns the game that the file holds too, which is none if it's missing or empty.
pub fn ShopFile.open(path: Path) -> (ShopFile, SavedGame?) fails Trouble {
  var file = ShopFile { path }
  file.lock_and_read() catch io.Error(error) {
    if error.reason is not :missing { fail Trouble.cant_open(error.reason) }
  }

  if file.on_disk.is_empty() { return (file, none) }

  saved = shop_format.decode(file.on_disk) catch reason { fail Trouble.unreadable(reason) }
  file.replace(copy file.on_disk)            // This shows at once whether the shop can be saved.
  file.contents = shop_format.encode(saved)  // An older build's bytes differ, but that's no change.
  (file, saved)
}

fn ShopFile.lock_and_read(edit self) {
  file = open_locked(@path, create: false)

  // A file of some other kind may be far too large to read.
  if file.read_exact(0, shop_format.signature.size) is some(start)
      and start != shop_format.signature.bytes {
    fail Trouble.unreadable(:not_a_shop)
  }

  @on_disk = file.read_all()
  @locked = file
}

pub fn ShopFile.save(edit self, saved: SavedGame) fails Trouble {
  contents = shop_format.encode(saved)
  if contents != @contents { @replace(contents) }
}

fn ShopFile.replace(edit self, take contents: List<u8>) fails Trouble {
  @write(contents) catch io.Error(error) { fail Trouble.cant_save(error.reason) }
  @contents = contents
}

fn ShopFile.write(edit self, contents: [u8]) {
  // Nothing is replaced or removed unless the latest look found it as this game left it.
  claim before file_changes.PendingFile.commit(_) { last ShopFile.is_untouched returned true }
  claim before io.remove(_, _) { last ShopFile.is_untouched returned true }

  // A missing file starts out empty, so that there's something to lock.
  is_missing = io.stat(@path) is none
  if is_missing {
    @locked = open_locked(@path, create: true)
    @on_disk = []
  }

  if not @is_untouched() { fail Trouble.replaced }

  target = file_details.resolve_link(@path)
  @locked = @save_locked(target, contents) catch e {
    if is_missing and @is_untouched() { io.remove(target) }
    fail e
  }

  @on_disk = copy contents
}

// Says that the path leads to nothing, or else to the file that this game has locked, with the
// bytes that it left there.
fn ShopFile.is_untouched(self) -> Bool {
  found = io.stat(@path) else return true
  @locked is some(file)
    and file.stat().is_same_file(found)
    and found.size == @on_disk.size  // Some other file may be far too large to read.
    and file.read_all() == @on_disk
}

fn open_locked(path: Path, create: Bool) -> io.File {
  file = io.open_to_write(path, create, durable: false)
  if file.stat().kind is not :file { fail file.error(:not_file) }
  lock(file.handle, :exclusive)
  file
}

// Saves as `io.save` does, and returns the new file.
fn ShopFile.save_locked(self, target: Path, contents: [u8]) -> io.File {
  file_details.with_parent(target, (folder, name) => {
    file_changes.with_uncommitted_file_in(folder, name, SaveOptions {}, pending => {
      lock(pending.file, :shared)
      pending.file.write_at(0, contents) catch reason { fail folder.error(name, reason) }

      // Syncing is the slow part of a commit, so it's done before the last look at the old file.
      if Disk.sync(pending.file, true) is :failed(reason) { fail folder.error(name, reason) }
      if not @is_untouched() { fail Trouble.replaced }
      pending.commit()

      // The pending file is about to be closed, so a second handle has to share its lock.
      file = folder.open(name)
      lock(file.handle, :shared)
      file
    })
  })
}

// A game that's opening the shop asks for an exclusive lock, so either kind keeps it out.
fn lock(file: OpenFile, kind: system.Lock) fails Trouble {
  match Disk.lock(file, 0, 1, kind) {
    :done => {}
    :failed(:busy) => fail Trouble.in_use
    :failed(reason) => fail Trouble.cant_save(reason)
  }
}
