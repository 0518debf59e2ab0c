// The bytes that a program stores, so that a session can outlive it.

import bytes { Bytes }
import crc
import ./endpoint { Save, Snapshot }
import ./outbox { Budget }

// Which kind of end was saved. Neither can carry on from the other's state.
pub type Role = client | server

// A Save and its Role, as they're stored. The first two cases are older than sessions' own budgets,
// and a save with no such budget still uses them, so that earlier releases can read it.
pub type Layout =
  | client(Snapshot)
  | server(Snapshot)
  | client_with_budget(Snapshot, Budget)
  | server_with_budget(Snapshot, Budget)

Layout is Bytes

pub table RestoreError | explanation: Str {
  damaged              | "the save is damaged, or is from the other kind of end"
  in_use               | "the server already has the session"
}

pub RestoreError is Shown {
  fn text(self) -> Text { @explanation }
}

pub fn encode(role: Role, take save: Save) -> List<u8> {
  spec other = if role is :client { Role.server } else { Role.client }

  claim decode(role, result) == old save and decode(other, result) is none

  own_budget = save.own_budget
  snapshot = save.into_snapshot()
  layout: Layout = match (role, own_budget) {
    (:client, none) => :client(snapshot)
    (:server, none) => :server(snapshot)
    (:client, some(budget)) => :client_with_budget(snapshot, budget)
    (:server, some(budget)) => :server_with_budget(snapshot, budget)
  }

  layout.encode()
}

// Returns none if the bytes are damaged, or are from the other kind of end.
pub fn decode(role: Role, encoded: [u8]) -> Save? {
  layout = try Layout.decode(encoded)
  if layout.role() != role { return none }

  match take layout {
    :client(snapshot) | :server(snapshot) => Save.of(snapshot, none)
    :client_with_budget(snapshot, budget) | :server_with_budget(snapshot, budget) =>
      Save.of(snapshot, budget)
  }
}

fn Layout.role(self) -> Role {
  match self {
    :client(_) | :client_with_budget(_, _) => :client
    :server(_) | :server_with_budget(_, _) => :server
  }
}

const checksum_size = 4

// The checksum shows a byte that has changed. The value before it says where it ends, so one that's
// cut short or added to can't be read, whatever its last four bytes are.
pub fn Layout.encode(self) -> List<u8> {
  claim Layout.decode(result) == self

  var encoded = bytes.encode(self)
  encoded.put_le32(crc.crc32(0, encoded))
  encoded
}

// Returns none if the bytes are damaged.
pub fn Layout.decode(encoded: [u8]) -> Layout? {
  size = encoded.size - checksum_size
  if size < 0 or encoded.le32(size) != crc.crc32(0, encoded[..size]) { return none }
  bytes.try_decode<Layout>(encoded[..size])
}
