// How much of a study's design its samples cover. It's worked out from the orders each time, so a
// new verdict or design can't leave a stale count behind.
import ./design { Target }
import ./orders { Cleanliness, Order }

// How long an unconfirmed sample holds its place in the design, which is about one tide cycle.
// After that a silent sampler no longer keeps others from the gap. Its cartridge stays reserved.
const place_held_for = 12h

pub fn holds_place(order: Order, now: Moment) -> Bool {
  not order.purpose.is_blank
    and order.outcome is :unconfirmed
    and order.was_made_within(place_held_for, now)
}

pub data Tally {
  counted: Int = 0,
  verified: Int = 0,  // those of the counted that a clean blank vouches for
  contaminated: Int = 0,
  clogged: Int = 0,
  on_order: Int = 0,
  struck: Int = 0,  // These are in no other figure.
}

fn Tally.add(edit self, order: Order, found: Cleanliness, now: Moment) {
  if order.is_struck {
    @struck += 1
  } else if order.is_full_sample() {
    if found == :contaminated { @contaminated += 1 } else { @counted += 1 }
    if found == :verified { @verified += 1 }
  }

  if not order.purpose.is_blank and order.has_clogged() { @clogged += 1 }
  if holds_place(order, now) { @on_order += 1 }
}

pub data Cell { target: Target, tally: Tally = Tally {} }

pub fn Cell.shortfall(self) -> Int {
  claim if @tally.counted < @target.needed {
    @tally.counted + result == @target.needed
  } else {
    result == 0
  }

  max(@target.needed - @tally.counted, 0)
}

// Whether one more sample is needed, even if all those on order succeed.
pub fn Cell.has_gap(self) -> Bool { @tally.counted + @tally.on_order < @target.needed }

// The numbers in a Tally, so that one claim can cover them all.
pub type Figure = counted | verified | contaminated | clogged | on_order | struck

pub spec fn Tally.of(self, figure: Figure) -> Int {
  match figure {
    :counted => @counted
    :verified => @verified
    :contaminated => @contaminated
    :clogged => @clogged
    :on_order => @on_order
    :struck => @struck
  }
}

// Whether an order belongs in this figure of this target's tally.
spec fn belongs_in(figure: Figure, target: Target, history: [Order], at: Int, now: Moment) -> Bool {
  if not (0 <= at < history.size) { return false }
  order = history[at]
  if order.purpose.is_blank or not design.is_in_band(target, order.water) { return false }
  if order.is_struck { return figure == :struck }

  match figure {
    :counted => orders.ran_in_full(order) and not orders.is_spoiled(history, at)
    :verified => orders.ran_in_full(order) and orders.is_vouched_for(history, at)
    :contaminated => orders.ran_in_full(order) and orders.is_spoiled(history, at)
    :clogged => order.outcome is :ran(_) and not orders.ran_in_full(order)
    :on_order => order.outcome is :unconfirmed and orders.has_time_left(order, 12h, now)
    :struck => false
  }
}

// What the first `end` orders of one sampler's history add to a figure.
pub spec fn share(figure: Figure, target: Target, history: [Order], end: Int, now: Moment) -> Int {
  range_list(0, end).count(at => belongs_in(figure, target, history, at, now))
}

// Returns a cell for each target, given the history of each of the study's samplers.
pub fn cells(targets: [Target], histories: [List<Order>], now: Moment) -> List<Cell> {
  claim result.size == targets.size
  claim every i in 0..targets.size { result[i].target == targets[i] }
  claim every i in 0..targets.size {
    every figure: Figure {
      result[i].tally.of(figure)
        == histories.sum(history => share(figure, targets[i], history, history.size, now))
    }
  }

  var all = targets.map(target => Cell { target })
  for history in histories { add_history(edit all, history, now) }

  all
}

fn add_history(edit all: List<Cell>, history: [Order], now: Moment) {
  claim all.size == (old all).size
  claim every i in 0..all.size { all[i].target == (old all)[i].target }
  claim every i in 0..all.size {
    every figure: Figure {
      all[i].tally.of(figure)
        == (old all)[i].tally.of(figure) + share(figure, all[i].target, history, history.size, now)
    }
  }

  found = orders.cleanliness(history)
  for edit cell in all { cell.add_history(history, found, now) }
}

fn Cell.add_history(edit self, history: [Order], found: [Cleanliness], now: Moment) {
  proved require found.size == history.size
  proved require every at in 0..history.size {
    (found[at] == :contaminated) == orders.is_spoiled(history, at)
      and (found[at] == :verified) == orders.is_vouched_for(history, at)
  }

  claim @target == old @target
  claim every figure: Figure {
    @tally.of(figure)
      == (old @tally).of(figure) + share(figure, @target, history, history.size, now)
  }

  for at, order in history {
    invariant every figure: Figure {
      @tally.of(figure) == (old @tally).of(figure) + share(figure, @target, history, at, now)
    }

    if @target.includes(order.water) { @tally.add(order, found[at], now) }
  }
}

pub fn is_covered(all: [Cell]) -> Bool {
  claim result == every cell in all { cell.tally.counted >= cell.target.needed }

  all.all(cell => cell.shortfall() == 0)
}
