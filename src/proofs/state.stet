// Lemmas for the claims in state.stet.
part of state

proof fn State.rows_are_history(self, sampler: Str, rows: [(OrderKey, Order)]) {
  require @are_orders_in_turn()
  require every i in 0..rows.size {
    rows[i].0.0 == sampler and @orders.row((sampler, rows[i].0.1)) == rows[i].1
  }

  require every j in 0..rows.size {
    every i in 0..j { rows[i].0.1 < rows[j].0.1 }
  }

  require every number: Int {
    if @orders.row((sampler, number)) is not none {
      any row in rows { row.0.1 == number }
    }
  }

  claim @is_history(sampler, rows.map(row => row.1))

  spec numbers = rows.map(row => row.0.1)
  numbers_count_up(numbers, numbers.size)
}

// Rising numbers that each have their predecessor, or are 1, can only be 1, 2, 3 and so on.
proof fn numbers_count_up(numbers: [Int], end: Int) {
  require end <= numbers.size
  require every j in 0..numbers.size {
    every i in 0..j { numbers[i] < numbers[j] }
  }

  require every number in numbers { number == 1 or (number > 1 and numbers.has(number - 1)) }
  claim every i in 0..end { numbers[i] == i + 1 }
  decreases end

  if end > 0 { numbers_count_up(numbers, end - 1) }
}

pub proof fn State.history_shows_debt(self, name: Str, history: [Order]) {
  require @are_orders_in_turn(), @is_history(name, history)
  claim @owes_blank(name)
    == (orders.has_unchecked_sample(history) or orders.has_open_sample(history))

  prove every number: Int {
    if @orders.row((name, number)) is some(order) {
      1 <= number <= history.size and order == history[number - 1]
    }
  }
}

pub proof fn State.history_shows_quarantine(self, name: Str, history: [Order]) {
  require @is_history(name, history)
  claim @is_quarantined(name) == quarantine.has_standing_failure(history)

  prove every number: Int {
    if @orders.row((name, number)) is some(order) {
      1 <= number <= history.size and order == history[number - 1]
    }
  }
}

// Accepting a sample moves no cartridge, and adds a debt only if no full blank has followed it.
pub proof fn State.acceptance_shows_debt(self, before: State, name: Str, number: Int) {
  require identical(@samplers, before.samplers)
  require before.orders.row((name, number)) is some(was)
    and was.is_short_sample()
    and @orders.row((name, number)) == Order { ..was, is_accepted: true }
  require every key: OrderKey {
    key == (name, number) or @orders.row(key) == before.orders.row(key)
  }

  claim (@is_stranded(name) and not before.is_stranded(name))
    == not before.is_blank_provided_for(name, number)

  // Only the accepted sample can have become unchecked.
  prove every other: Int {
    other == number or @is_unchecked(name, other) == before.is_unchecked(name, other)
  }
}

// Whether the change at most confirmed or judged this sampler's orders.
spec fn has_no_new_order(before: State, after: State, name: Str) -> Bool {
  every key: OrderKey {
    key.0 != name or match (before.orders.row(key), after.orders.row(key)) {
      (some(earlier), some(later)) =>
        later.follows_from(earlier) and later.is_accepted == earlier.is_accepted
      (was, now) => was is none and now is none
    }
  }
}

spec fn orders_take_only_their_own(before: State, after: State) -> Bool {
  every name: Text, number: Int {
    if after.orders.row((name, number)) is some(order) {
      match before.orders.row((name, number)) {
        some(earlier) => order.follows_from(earlier)
        none => after.samplers.row(name) is some(sampler) and sampler.aboard.has(order.cartridge)
      }
    }
  }
}

spec fn is_load_safe(before: State, after: State, name: Str) -> Bool {
  before.samplers.row(name) is none
    or before.samplers.row(name)?.aboard == after.samplers.row(name)?.aboard
    or not after.is_stranded(name)
}

// A sampler with no new order, a safe load and nothing newly set aside isn't newly stranded, since
// another sampler's order can only take a cartridge that's loaded there.
proof fn stranding_needs_a_cause(before: State, after: State) {
  claim every name: Text {
    if after.are_loads_apart()
        and orders_take_only_their_own(before, after)
        and has_no_new_order(before, after, name)
        and is_load_safe(before, after, name)
        and after.is_stranded(name) {
      before.is_stranded(name) or has_one_set_aside(before, after, name)
    }
  } by {
    prove if before.samplers.row(name) is some(was)
        and before.samplers.row(name)?.aboard == after.samplers.row(name)?.aboard {
      every label in was.aboard {
        if after.is_taken_spec(label) { before.is_taken_spec(label) }
      }
    } by {
      prove every other: Text, number: Int, label: Text {
        if after.has_taken((other, number), label)
            and not before.has_taken((other, number), label) {
          other != name and after.is_loaded_with(other, label)
        }
      }
    }
  }
}

// A full blank stays one, so only a new cleaning, or a sample that's new or newly accepted, has to
// show that it has one.
proof fn cleanings_stay_apart(before: State, after: State) {
  spec orders_fit = every name: Text, number: Int {
    match (before.orders.row((name, number)), after.orders.row((name, number))) {
      (some(earlier), some(later)) => later.follows_from(earlier)
        and (later.is_accepted == earlier.is_accepted
          or (later.is_accepted and after.is_apart_from_cleanings(name, number)))
      (none, some(order)) => order.purpose.is_blank or after.is_apart_from_cleanings(name, number)
      (was, none) => was is none
    }
  }

  spec cleanings_fit = every name: Text {
    if after.samplers.row(name) is some(later) {
      every at in 0..later.cleanings.size {
        before.samplers.row(name)?.cleanings.get(at) == later.cleanings[at]
          or after.is_checked_up_to(name, later.cleanings[at].after_order)
      }
    }
  }

  claim if before.are_samples_apart_from_cleanings() and orders_fit and cleanings_fit {
    after.are_samples_apart_from_cleanings()
  }
}
