// The file that a shop is kept in.
import io
import system { FsError }
import ./game { SavedGame }
import ./shop_format { Unreadable }

pub type Trouble = cant_open(FsError) | unreadable(Unreadable) | cant_save(FsError)

pub Trouble is Shown {
  fn text(self) -> LogLine {
    match self {
      :cant_open(reason) => "the shop can't be opened: {reason}"
      :unreadable(reason) => reason.text
      :cant_save(reason) => "the shop can't be saved: {reason}"
    }
  }
}

pub type ShopFile { path: Path, contents: List<u8> }

// Returns the game that the file holds too, which is none if it's missing or empty.
pub fn ShopFile.open(path: Path) -> (ShopFile, SavedGame?) fails Trouble {
  contents = io.read(path) catch e {
    if e.reason is not :missing { fail Trouble.cant_open(e.reason) }
    []
  }

  var file = ShopFile { path, contents }
  if file.contents.is_empty() { return (file, none) }

  saved = shop_format.decode(file.contents) catch reason { fail Trouble.unreadable(reason) }
  file.replace(copy file.contents)  // This shows at once whether the shop can be saved.
  (file, saved)
}

pub fn ShopFile.save(edit self, saved: SavedGame) fails Trouble {
  contents = shop_format.encode(saved)
  if contents != @contents { @replace(contents) }
}

fn ShopFile.replace(edit self, take contents: List<u8>) fails Trouble {
  io.save(@path, contents) catch e { fail Trouble.cant_save(e.reason) }
  @contents = contents
}
