// A kept shop as bytes: a signature, a checksum of the rest, and then the saved game.
import bytes
import crc
import ./game { SavedGame }

pub const signature = "The Hatter's Slips: a kept shop\n"

pub table Unreadable | text: LogLine {
  not_a_shop         | "it isn't a shop"
  damaged            | "the shop has been cut short or damaged"
}

pub fn encode(saved: SavedGame) -> List<u8> {
  body = bytes.encode(saved)
  var contents = copy signature.bytes
  contents.put_le32(crc.crc32(0, body))
  contents.extend(body)
  contents
}

pub fn decode(contents: [u8]) -> SavedGame {
  signed = contents.strip_prefix(signature) else fail Unreadable.not_a_shop
  checksum = signed.le32(0) else fail Unreadable.damaged
  body = signed[4..]
  if crc.crc32(0, body) != checksum { fail Unreadable.damaged }
  bytes.try_decode<SavedGame>(body) else fail Unreadable.damaged
}
