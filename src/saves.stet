// The bytes that a program stores, so that a session can outlive it.

import bytes { Bytes }
import crc
import ./endpoint { Snapshot }

// Says which kind of end was saved, since neither can carry on from the other's state.
pub type Save = client(Snapshot) | server(Snapshot)

Save is Bytes

pub table RestoreError | explanation: Str {
  damaged              | "the save is damaged, or is from the other kind of end"
  in_use               | "the server already has the session"
  over_budget          | "the saved messages don't fit the budget"
}

pub RestoreError is Shown {
  fn text(self) -> Text { @explanation }
}

const checksum_size = 4

// The checksum shows a byte that has changed. The value before it says where it ends, so one that's
// cut short or added to can't be read, whatever its last four bytes are.
pub fn Save.encode(self) -> List<u8> {
  claim Save.decode(result) == self

  var encoded = bytes.encode(self)
  encoded.put_le32(crc.crc32(0, encoded))
  encoded
}

// Returns none if the bytes are damaged.
pub fn Save.decode(encoded: [u8]) -> Save? {
  size = encoded.size - checksum_size
  if size < 0 or encoded.le32(size) != crc.crc32(0, encoded[..size]) { return none }
  bytes.try_decode<Save>(encoded[..size])
}
