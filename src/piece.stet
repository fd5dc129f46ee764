// A short text in an array of a fixed size, so that it's copied with one store.

pub data Piece<n> { bytes: [u8; n], size: u8 } where size <= n

pub fn of<n>(text: Str) -> Piece<n> {
  var bytes = [u8(' '); n]
  bytes[..text.size].copy_from(text.bytes)
  Piece { bytes, size: u8(text.size) }
}

// Writes the piece at `at`, and returns where it ends. It leaves spaces in the rest of its array's
// length, for what comes next to overwrite.
pub inline fn Piece.put(self, edit out: [u8], at: Int) -> Int {
  out[at..at + n].copy_from(@bytes)
  at + @size
}
