// A sampler's quarantine. It's worked out from the orders each time, so it doesn't matter when a
// verdict arrived, and one that's replaced takes effect at once.
import json { Json }
import ./orders { Order }
import ./sampler { Sampler }

// What the claims mean by quarantine: there's a failed blank, with no clean blank later in the
// orders.
pub spec fn has_standing_failure(history: [Order]) -> Bool {
  any failed in 0..history.size {
    history[failed].verdict == :failed
      and every later in failed + 1..history.size { history[later].verdict != :clean }
  }
}

// Returns the place in the history of the last failed blank, if it has the sampler in quarantine.
fn cause(history: [Order]) -> Int? {
  latest = try history.find_last_where(order => order.verdict is not none)
  if history[latest].verdict == :failed { latest } else { none }
}

pub fn applies(history: [Order]) -> Bool {
  claim result == has_standing_failure(history)

  cause(history) is not none
}

// What a quarantine is waiting for.
pub type Stage = needs_cleaning | needs_blank | needs_verdict
pub Stage is Json

// Returns none outside quarantine.
pub fn stage(sampler: Sampler, history: [Order]) -> Stage? {
  claim (result is not none) == has_standing_failure(history)
  claim if result is some(shown) {
    is_uncleaned = every cleaning in sampler.cleanings {
      any at in 0..history.size {
        at >= cleaning.after_order and history[at].verdict == :failed
      }
    }

    (shown == :needs_cleaning) == is_uncleaned
      and (shown == :needs_blank) == (not is_uncleaned and sampler.must_open(history))
  }

  failed = try cause(history)
  if sampler.cleanings.all(cleaning => cleaning.after_order <= failed) { return :needs_cleaning }
  if sampler.is_due_opening_blank(history) { :needs_blank } else { :needs_verdict }
}

pub data UnreadBlank {
  sampler: Text,
  order: Int,
  cartridge: Text,
  would_release: Bool,  // whether judging it clean would end a quarantine
  reported_ml: Int?,    // only if its sampler has contradicted the recorded volume
}

// Whether judging the blank at this place clean would end a quarantine.
spec fn is_released_by(history: [Order], at: Int) -> Bool {
  has_standing_failure(history) and every failed in 0..history.size {
    history[failed].verdict != :failed
      or any clean in failed + 1..history.size { clean == at or history[clean].verdict == :clean }
  }
}

// Returns a sampler's full blanks that have no verdict, oldest first.
pub fn unread_blanks(name: Str, history: [Order]) -> List<UnreadBlank> {
  claim every blank in result {
    blank.would_release == is_released_by(history, blank.order - 1)
  }

  failed = cause(history)
  var blanks = List<UnreadBlank>()
  for at, order in history {
    if not order.is_full_blank() or order.verdict is not none { continue }
    would_release = failed is some(place) and place < at
    blanks.push(UnreadBlank {
      sampler: name,
      order: at + 1,
      cartridge: order.cartridge,
      would_release,
      reported_ml: order.reported_ml,
    })
  }

  blanks
}
