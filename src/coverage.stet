// How much of a study's design its samples cover. It's worked out from the orders each time, so a
// new verdict or design can't leave a stale count behind.
import ./design { Target }
import ./orders { Cleanliness, Order }

// How long an unconfirmed sample holds its place in the design, which is about one tide cycle.
// After that a silent sampler no longer keeps others from the gap. Its cartridge stays reserved.
const place_held_for = 12h

pub fn holds_place(order: Order, now: Moment) -> Bool {
  not order.purpose.is_blank
    and order.outcome is :unconfirmed
    and now < order.ordered_at + place_held_for
}

pub data Tally {
  counted: Int = 0,
  verified: Int = 0,  // those of the counted that a clean blank vouches for
  contaminated: Int = 0,
  clogged: Int = 0,
  on_order: Int = 0,
}

fn Tally.add(edit self, order: Order, found: Cleanliness, now: Moment) {
  if order.is_full_sample() {
    if found == :contaminated { @contaminated += 1 } else { @counted += 1 }
    if found == :verified { @verified += 1 }
  }

  if not order.purpose.is_blank and order.has_clogged() { @clogged += 1 }
  if holds_place(order, now) { @on_order += 1 }
}

pub data Cell { target: Target, tally: Tally = Tally {} }

pub fn Cell.shortfall(self) -> Int { max(@target.needed - @tally.counted, 0) }

// Whether one more sample is needed, even if all those on order succeed.
pub fn Cell.has_gap(self) -> Bool { @tally.counted + @tally.on_order < @target.needed }

spec fn counts_toward(target: Target, history: [Order], at: Int) -> Bool {
  0 <= at < history.size
    and design.is_in_band(target, history[at].water)
    and not history[at].purpose.is_blank
    and history[at].outcome is :ran(filtered)
    and filtered >= history[at].volume_ml
    and not orders.is_spoiled(history, at)
}

spec fn samples_for(target: Target, history: [Order], end: Int) -> Int {
  range_list(0, end).count(at => counts_toward(target, history, at))
}

// Returns a cell for each target, given the history of each of the study's samplers.
pub fn cells(targets: [Target], histories: [List<Order>], now: Moment) -> List<Cell> {
  claim result.size == targets.size
  claim every i in 0..targets.size {
    result[i].target == targets[i]
      and result[i].tally.counted
        == histories.sum(history => samples_for(targets[i], history, history.size))
  }

  var all = targets.map(target => Cell { target })
  for history in histories { add_history(edit all, history, now) }

  all
}

fn add_history(edit all: List<Cell>, history: [Order], now: Moment) {
  claim all.size == (old all).size
  claim every i in 0..all.size {
    all[i].target == (old all)[i].target
      and all[i].tally.counted
        == (old all)[i].tally.counted + samples_for(all[i].target, history, history.size)
  }

  found = orders.cleanliness(history)
  for edit cell in all { cell.add_history(history, found, now) }
}

fn Cell.add_history(edit self, history: [Order], found: [Cleanliness], now: Moment) {
  proved require found.size == history.size
  proved require every at in 0..history.size {
    (found[at] == :contaminated) == orders.is_spoiled(history, at)
  }

  claim @target == old @target
  claim @tally.counted == old @tally.counted + samples_for(@target, history, history.size)

  for at, order in history {
    invariant @tally.counted == old @tally.counted + samples_for(@target, history, at)

    if @target.includes(order.water) { @tally.add(order, found[at], now) }
  }
}

pub fn is_covered(all: [Cell]) -> Bool { all.all(cell => cell.shortfall() == 0) }
