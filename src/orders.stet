// An order, and what a sampler's history of orders says about its samples. A history is one
// sampler's orders, oldest first, across all of its reloads.
import json { Json }
import ./design { Conditions, FullVolume, Milliliters }

pub table Purpose | is_blank: Bool {
  sample          | false
  repeat          | false  // a sample in place of one that has just clogged
  blank           | true
  closing_blank   | true
  opening_blank   | true  // the first after a cleaning
}

pub Purpose is Json

// A skipped order was never started, and gave its cartridge back.
pub type Outcome = unconfirmed | skipped | ran(Milliliters)

// What the laboratory found on a blank.
pub type Verdict = clean | failed
pub Verdict is Json

pub data Order {
  purpose: Purpose,
  cartridge: Text,
  volume_ml: FullVolume,  // what was asked for, so that a new design doesn't change what clogged
  water: Conditions,
  ordered_at: Moment,
  outcome: Outcome = :unconfirmed,
  verdict: Verdict? = none,
  is_struck: Bool = false,    // whether a scientist has ruled that it doesn't count
  is_accepted: Bool = false,  // whether one has ruled that it's full, though it came up short
  // The latest other volume that its sampler has reported. It's only shown, and decides nothing.
  reported_ml: Milliliters? = none,
}
  where (verdict is none or purpose.is_blank)
    and (reported_ml is none or (outcome is :ran(recorded) and reported_ml != recorded))
    and (not is_accepted
      or (not purpose.is_blank and outcome is :ran(short) and 1 <= short < volume_ml))
    and (not is_struck
      or is_accepted
      or (not purpose.is_blank and outcome is :ran(filtered) and filtered >= volume_ml))

// Returns none until the order is confirmed.
pub fn Order.filtered_ml(self) -> Int? {
  match @outcome {
    :unconfirmed => none
    :skipped => 0
    :ran(filtered) => filtered
  }
}

// Claims rely on the four tests below, so each has a claim of its own. To all of them, a sample
// that was accepted ran in full.
pub spec fn ran_in_full(order: Order) -> Bool {
  match order.outcome {
    :unconfirmed | :skipped => false
    :ran(filtered) => order.is_accepted or not (filtered < order.volume_ml)
  }
}

pub fn Order.is_full(self) -> Bool {
  claim result == ran_in_full(self)

  @outcome is :ran(filtered) and (filtered >= @volume_ml or @is_accepted)
}

pub fn Order.has_clogged(self) -> Bool {
  claim result == (@outcome is :ran(_) and not ran_in_full(self))

  @outcome is :ran(filtered) and filtered < @volume_ml and not @is_accepted
}

pub fn Order.is_full_sample(self) -> Bool {
  claim result == (@purpose is :sample | :repeat and ran_in_full(self))

  not @purpose.is_blank and @is_full()
}

pub fn Order.is_full_blank(self) -> Bool {
  claim result == (@purpose is :blank | :closing_blank | :opening_blank and ran_in_full(self))

  @purpose.is_blank and @is_full()
}

// Whether it's a sample that clogged with some water through it, which a scientist may accept.
pub fn Order.is_short_sample(self) -> Bool {
  not @purpose.is_blank and @has_clogged() and @outcome != :ran(0)
}

// Whether this is the earlier order with no change but its verdict, its acceptance, its strike, its
// `reported_ml` or its first outcome.
pub fn Order.follows_from(self, earlier: Order) -> Bool {
  (earlier.outcome is :unconfirmed or @outcome == earlier.outcome)
    and @purpose == earlier.purpose
    and @cartridge == earlier.cartridge
    and @volume_ml == earlier.volume_ml
    and @water == earlier.water
    and @ordered_at == earlier.ordered_at
}

// Whether a rest or a hold that began with this order is still running. Whatever the clock does,
// none has more left to run than its own length and a minute.
pub spec fn has_time_left(order: Order, length: Duration, now: Moment) -> Bool {
  left = order.ordered_at.micros() + length.micros() - now.micros()
  0 < left <= length.micros() + 1m.micros()
}

// An order that's further ahead of the clock than this is taken to have been made long ago.
const max_clock_lead = 1m

pub fn Order.was_made_within(self, length: Duration, now: Moment) -> Bool {
  claim result == has_time_left(self, length, now)

  -max_clock_lead <= now - @ordered_at < length
}

// What the later blanks say about an order.
pub type Cleanliness = unverified | verified | contaminated
pub Cleanliness is Json

// The spec's words: this order lies between a failed blank and the previous clean one.
pub spec fn is_spoiled(history: [Order], at: Int) -> Bool {
  any failed in at + 1..history.size {
    0 <= failed
      and history[failed].verdict == :failed
      and every between in at + 1..failed { 0 <= between and history[between].verdict != :clean }
  }
}

// A clean blank follows this order, with no failed or unread full blank in between.
pub spec fn is_vouched_for(history: [Order], at: Int) -> Bool {
  any clean in at + 1..history.size {
    0 <= clean and history[clean].verdict == :clean and every between in at + 1..clean {
      0 <= between
        and history[between].verdict != :failed
        and not (history[between].is_full_blank() and history[between].verdict is none)
    }
  }
}

// Scientists rely on a verified sample. It isn't lost through any order that comes later, or any
// verdict on a full blank that's still unread. That leaves a verdict that's replaced, and a first
// one on a blank that clogged.
pub proof fn verified_sample_is_safe(history: [Order], later: [Order], at: Size) {
  require is_vouched_for(history, at) and history.size <= later.size
  require every i in 0..history.size {
    later[i].verdict == history[i].verdict
      or (history[i].verdict is none and history[i].is_full_blank())
  }

  claim not is_spoiled(later, at)
}

// Returns the cleanliness of each order in the history.
pub fn cleanliness(history: [Order]) -> List<Cleanliness> {
  claim result.size == history.size
  claim every at in 0..history.size { (result[at] == :contaminated) == is_spoiled(history, at) }
  claim every at in 0..history.size { (result[at] == :verified) == is_vouched_for(history, at) }

  var found = List.filled(history.size, Cleanliness.unverified), ahead = Cleanliness.unverified
  for at, order in reverse history {
    invariant (ahead == :contaminated) == is_spoiled(history, at - 1)
    invariant (ahead == :verified) == is_vouched_for(history, at - 1)

    found[at] = ahead
    ahead = match order.verdict {
      some(:failed) => :contaminated
      some(:clean) => :verified
      // An unread blank may yet fail, whatever a later one showed.
      none if order.is_full_blank() and ahead == :verified => :unverified
      none => ahead
    }
  }

  found
}

// A sampler gets no new order until it has confirmed the last, so only that one can be open.
pub fn unconfirmed(history: [Order]) -> read Order? {
  latest = try history.last()
  if latest.outcome is :unconfirmed { latest } else { none }
}

pub spec fn has_unchecked_sample(history: [Order]) -> Bool {
  any at in 0..history.size {
    history[at].is_full_sample()
      and every later in at..history.size { not history[later].is_full_blank() }
  }
}

// Counts the full samples that no full blank has followed yet.
pub fn samples_since_blank(history: [Order]) -> Int {
  claim (result > 0) == has_unchecked_sample(history)

  start = history.find_last_where(order => order.is_full_blank()) else 0
  history[start..].count(order => order.is_full_sample())
}

pub fn clogs_in_a_row(history: [Order]) -> Int {
  start = history.find_last_where(order => order.is_full()) else 0
  history[start..].count(order => order.has_clogged())
}

pub spec fn has_open_sample(history: [Order]) -> Bool {
  history.last() is some(open) and open.outcome is :unconfirmed and not open.purpose.is_blank
}

// Whether the sampler has taken a sample, or may be taking one, that no blank has followed.
pub fn owes_blank(history: [Order]) -> Bool {
  claim result == (has_unchecked_sample(history) or has_open_sample(history))

  samples_since_blank(history) > 0
    or (unconfirmed(history) is some(open) and not open.purpose.is_blank)
}
