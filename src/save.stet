// What's kept from one sitting to the next, and its bytes. `decode` only checks that the bytes
// are intact, and restore.stet checks what they hold.
import bytes { Bytes }
import crc
import ./grid { Edge }

// The attempts are in the order of `rides.all`.
pub data Save { current: Size, cursor: Edge, attempts: List<SavedAttempt> }
pub Save is Bytes { is_saved = true }

pub data SavedAttempt {
  // This is `Attempt.has_star`. The name is part of the save's bytes, so it can't change.
  was_won: Bool,
  filled_specials: Set<List<Size>>,
  // The position just before each step, oldest first.
  history: List<Position>,
  present: Position,
}

// A game as it's saved. The top of game.stet compares it with `Game` and `Snapshot`.
pub data Position { order: List<Size>, dividers: List<Edge>, turn: Size, furthest_turn: Size }

// A file has this line, its own size, the body's CRC-32, and then the body.
const title: Str = "Lemonade Through the Corkscrew save\n"
const header_size = title.size + 8 + 4

pub fn Save.encode(self) -> List<u8> {
  claim decode(result) == self

  body = bytes.encode(self)
  size = u64(header_size + body.size)
  concat([title, size.be_bytes(), crc.crc32(0, body).be_bytes(), body])
}

pub fn decode(contents: [u8]) -> Save? {
  if not contents.starts_with(title) { return none }
  if contents.be64(title.size) != u64(contents.size) { return none }
  body = try contents.slice(header_size, contents.size)
  if contents.be32(header_size - 4) != crc.crc32(0, body) { return none }
  bytes.try_decode<Save>(body)
}
