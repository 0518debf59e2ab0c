// What a user can choose for a Client or a Server.

import ./outbox { Budget }

// The two ends needn't agree on any of these.
pub data Options {
  // The budget that each session starts with.
  budget: Budget = Budget {},

  // A connection that's silent for this long is taken for dead. Halfway there, the peer is pinged.
  drop_after: Duration = 30s,

  // A session expires when nothing has come from the peer for this long, on any connection.
  expire_after: Duration = 5m,
} where 0s < drop_after <= expire_after
