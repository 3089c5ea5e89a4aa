// How much of a study's design its samples cover. It's worked out from the orders each time, so a
// new verdict or design can't leave a stale count behind.
import ./design { Target }
import ./orders { Cleanliness, Order }

// How long an unconfirmed sample holds its place in the design, which is about one tide cycle.
// After that a silent sampler no longer keeps others from the gap. Its cartridge stays reserved.
const place_held_for = 12h

pub fn holds_place(order: Order, now: Moment) -> Bool {
  not order.purpose.is_blank
    and order.outcome is :unconfirmed
    and now < order.ordered_at + place_held_for
}

pub data Tally {
  counted: Int = 0,
  verified: Int = 0,  // those of the counted that a clean blank vouches for
  contaminated: Int = 0,
  clogged: Int = 0,
  on_order: Int = 0,
}

fn Tally.add(edit self, order: Order, found: Cleanliness, now: Moment) {
  if order.is_full_sample() {
    if found == :contaminated { @contaminated += 1 } else { @counted += 1 }
    if found == :verified { @verified += 1 }
  }

  if not order.purpose.is_blank and order.has_clogged() { @clogged += 1 }
  if holds_place(order, now) { @on_order += 1 }
}

pub data Cell { target: Target, tally: Tally = Tally {} }

pub fn Cell.shortfall(self) -> Int { max(@target.needed - @tally.counted, 0) }

// Whether one more sample is needed, even if all those on order succeed.
pub fn Cell.has_gap(self) -> Bool { @tally.counted + @tally.on_order < @target.needed }

// Returns a cell for each target, given the history of each of the study's samplers.
pub fn cells(targets: [Target], histories: [List<Order>], now: Moment) -> List<Cell> {
  var all = targets.map(target => Cell { target })
  for history in histories { add_history(edit all, history, now) }
  all
}

fn add_history(edit all: List<Cell>, history: [Order], now: Moment) {
  found = orders.cleanliness(history)
  for edit cell in all {
    for at, order in history {
      if cell.target.includes(order.water) { cell.tally.add(order, found[at], now) }
    }
  }
}

pub fn is_covered(all: [Cell]) -> Bool { all.all(cell => cell.shortfall() == 0) }
