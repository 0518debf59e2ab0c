// The bytes that a program stores, so that a session can outlive it.

import bytes { Bytes }
import crc
import ./endpoint { Snapshot }
import ./outbox { Budget }

// Says which kind of end was saved, since neither can carry on from the other's state.
// A session's own budget isn't a field of the Snapshot, since that would change the bytes of every
// save, and earlier releases couldn't read them.
pub type Save =
  | client(Snapshot)
  | server(Snapshot)
  | client_with_budget(Snapshot, Budget)
  | server_with_budget(Snapshot, Budget)

Save is Bytes

pub table RestoreError | explanation: Str {
  damaged              | "the save is damaged, or is from the other kind of end"
  in_use               | "the server already has the session"
}

pub RestoreError is Shown {
  fn text(self) -> Text { @explanation }
}

const checksum_size = 4

// The checksum shows a byte that has changed. The value before it says where it ends, so one that's
// cut short or added to can't be read, whatever its last four bytes are.
pub fn Save.encode(self) -> List<u8> {
  claim Save.decode(result) == self

  var encoded = bytes.encode(self)
  encoded.put_le32(crc.crc32(0, encoded))
  encoded
}

// Returns none if the bytes are damaged.
pub fn Save.decode(encoded: [u8]) -> Save? {
  size = encoded.size - checksum_size
  if size < 0 or encoded.le32(size) != crc.crc32(0, encoded[..size]) { return none }
  bytes.try_decode<Save>(encoded[..size])
}

pub fn encode_client(take snapshot: Snapshot, own_budget: Budget?) -> List<u8> {
  claim decode_client(result) == (old snapshot, own_budget) and decode_server(result) is none

  budget = own_budget else return Save.client(snapshot).encode()
  Save.client_with_budget(snapshot, budget).encode()
}

// Returns the session and any budget of its own, or none if the bytes aren't a client's save.
pub fn decode_client(encoded: [u8]) -> (Snapshot, Budget?)? {
  save = try Save.decode(encoded)
  match take save {
    :client(snapshot) => (snapshot, none)
    :client_with_budget(snapshot, budget) => (snapshot, budget)
    :server(_) | :server_with_budget(_, _) => none
  }
}

pub fn encode_server(take snapshot: Snapshot, own_budget: Budget?) -> List<u8> {
  claim decode_server(result) == (old snapshot, own_budget) and decode_client(result) is none

  budget = own_budget else return Save.server(snapshot).encode()
  Save.server_with_budget(snapshot, budget).encode()
}

// Returns the session and any budget of its own, or none if the bytes aren't a server's save.
pub fn decode_server(encoded: [u8]) -> (Snapshot, Budget?)? {
  save = try Save.decode(encoded)
  match take save {
    :server(snapshot) => (snapshot, none)
    :server_with_budget(snapshot, budget) => (snapshot, budget)
    :client(_) | :client_with_budget(_, _) => none
  }
}
