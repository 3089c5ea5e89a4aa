// A sampler's quarantine. It's worked out from the orders each time, so it doesn't matter when a
// verdict arrived, and one that's replaced takes effect at once.
import ./orders { Order }

// The ticket's words: there's a failed blank, with no clean blank later in the orders.
pub spec fn has_standing_failure(history: [Order]) -> Bool {
  any failed in 0..history.size {
    history[failed].verdict == :failed
      and every later in failed + 1..history.size { history[later].verdict != :clean }
  }
}

// Returns the place in the history of the last failed blank, if it has the sampler in quarantine.
fn cause(history: [Order]) -> Int? {
  latest = try history.find_last_where(order => order.verdict is not none)
  if history[latest].verdict == :failed { latest } else { none }
}

pub fn applies(history: [Order]) -> Bool {
  claim result == has_standing_failure(history)

  cause(history) is not none
}
