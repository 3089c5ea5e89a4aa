// The terms in which claims speak of the stored rows. They read the tables, and never an index.
// A term for a cartridge that has a twin in the code has the twin's name, with `_spec` after it.
part of state

// A sampler's orders, oldest first.
pub spec fn State.orders_of(self, sampler: Str) -> [Order] {
  @orders.entries().filter(row => row.0.0 == sampler).map(row => row.1)
}

// Whether this is all of the sampler's orders and no others, each at the place of its number.
pub spec fn State.is_history(self, sampler: Str, history: [Order]) -> Bool {
  (every at in 0..history.size { @orders.row((sampler, at + 1)) == history[at] })
    and every number: Int {
      if @orders.row((sampler, number)) is not none { 1 <= number <= history.size }
    }
}

// A study's samplers.
pub spec fn State.samplers_of(self, study: Str) -> [Text] {
  @samplers.entries().filter(row => row.1.study == study).map(row => row.0)
}

// One figure of a target's tally, over all of the study's samplers.
pub spec fn State.total(
  self,
  figure: coverage.Figure,
  study: Str,
  target: design.Target,
  now: Moment,
) -> Int {
  @samplers_of(study)
    .sum(name => coverage.share(figure, target, @orders_of(name), @orders_of(name).size, now))
}

// Whether the sampler's study needs another sample of this water, even if all on order succeed.
pub spec fn State.has_gap(self, sampler: Sampler, water: design.Conditions, now: Moment) -> Bool {
  @studies.row(sampler.study) is some(study) and any target in study.targets {
    design.is_in_band(target, water)
      and @total(:counted, sampler.study, target, now)
          + @total(:on_order, sampler.study, target, now)
        < target.needed
  }
}

pub spec fn State.has_two_free(self, sampler: Sampler) -> Bool {
  any one in sampler.aboard {
    any other in sampler.aboard { one != other and @is_free_spec(one) and @is_free_spec(other) }
  }
}

// Whether the order with this key has used or reserved this cartridge.
pub spec fn State.has_taken(self, key: OrderKey, label: Str) -> Bool {
  @orders.row(key) is some(order) and order.cartridge == label and order.outcome is not :skipped
}

pub spec fn State.is_taken_spec(self, label: Str) -> Bool {
  any key: OrderKey { @has_taken(key, label) }
}

pub spec fn State.is_free_spec(self, label: Text) -> Bool {
  not @is_taken_spec(label) and not @is_set_aside_spec(label)
}

// Whether an order that ran has this cartridge.
pub spec fn State.is_used_spec(self, label: Str) -> Bool {
  any key: OrderKey {
    @orders.row(key) is some(order) and order.cartridge == label and order.outcome is :ran(_)
  }
}

pub spec fn State.is_taken_once_at_most_spec(self, label: Str) -> Bool {
  every one: OrderKey, other: OrderKey {
    if @has_taken(one, label) and @has_taken(other, label) { one == other }
  }
}

pub spec fn State.has_free_cartridge_spec(self, name: Str) -> Bool {
  @samplers.row(name) is some(sampler) and any label in sampler.aboard { @is_free_spec(label) }
}

// Whether this order is a sample that was taken, or may be under way.
pub spec fn State.is_live_sample(self, name: Str, number: Int) -> Bool {
  @orders.row((name, number)) is some(order)
    and not order.purpose.is_blank
    and (order.outcome is :unconfirmed or orders.ran_in_full(order))
}

pub spec fn State.is_unchecked(self, name: Str, number: Int) -> Bool {
  @is_live_sample(name, number) and every later: Int {
    if later > number and @orders.row((name, later)) is some(blank) { not blank.is_full_blank() }
  }
}

pub spec fn State.has_blank_after(self, name: Str, number: Int) -> Bool {
  any later: Int {
    later > number and @orders.row((name, later)) is some(blank) and blank.is_full_blank()
  }
}

pub spec fn State.owes_blank(self, name: Str) -> Bool {
  opaque
  any number: Int { @is_unchecked(name, number) }
}

pub spec fn State.is_stranded(self, name: Str) -> Bool {
  opaque
  @owes_blank(name) and not @has_free_cartridge_spec(name)
}

// Whether a blank has checked this order, or can, or its sampler owes one in any case.
pub spec fn State.is_blank_provided_for(self, name: Str, number: Int) -> Bool {
  @has_blank_after(name, number) or @has_free_cartridge_spec(name) or @owes_blank(name)
}

// Whether the sampler owes no blank, and has no order past this number.
pub spec fn State.is_checked_up_to(self, name: Str, last: Int) -> Bool {
  opaque
  not @owes_blank(name)
    and every number: Int { number <= last or @orders.row((name, number)) is none }
}

// Whether the sampler has a failed blank, with no clean one later in its orders.
pub spec fn State.is_quarantined(self, name: Str) -> Bool {
  any failed: Int {
    @orders.row((name, failed))?.verdict == :failed and every later: Int {
      later <= failed or @orders.row((name, later))?.verdict != :clean
    }
  }
}

// Whether a full blank lies between this order and a cleaning that came after `cleaned` orders.
pub spec fn State.has_blank_between(self, name: Str, number: Int, cleaned: Int) -> Bool {
  any between: Int {
    (number < between <= cleaned or cleaned < between < number)
      and @orders.row((name, between)) is some(blank)
      and blank.is_full_blank()
  }
}

// Whether a full blank lies between this order and each of its sampler's cleanings.
pub spec fn State.is_apart_from_cleanings(self, name: Str, number: Int) -> Bool {
  @samplers.row(name) is some(sampler) and every cleaning in sampler.cleanings {
    @has_blank_between(name, number, cleaning.after_order)
  }
}

pub spec fn State.are_samples_apart_from_cleanings(self) -> Bool {
  opaque
  every name: Text, number: Int {
    if @samplers.row(name) is not none and @is_live_sample(name, number) {
      @is_apart_from_cleanings(name, number)
    }
  }
}

// What's true of all the rows together. It's proved of a new store, and that every change keeps it.
pub spec fn State.is_valid(self) -> Bool {
  (every label: Text { @is_taken_once_at_most_spec(label) })
    and @are_orders_in_turn()
    and @are_loads_apart()
    and @are_verdicts_sound()
    and @are_samples_apart_from_cleanings()
}

// Only a blank that ran has a verdict, and only a full one is clean.
pub spec fn State.are_verdicts_sound(self) -> Bool {
  every key: OrderKey {
    if @orders.row(key) is some(order) and order.verdict is some(verdict) {
      order.purpose.is_blank
        and order.outcome is :ran(_)
        and (verdict == :failed or orders.ran_in_full(order))
    }
  }
}

// A sampler counts on no cartridge that it wasn't loaded with, or that's loaded in another.
pub spec fn State.are_loads_apart(self) -> Bool {
  (every name: Text, label: Text {
    if @samplers.row(name) is some(sampler) and sampler.aboard.has(label) {
      sampler.loaded.has(label)
    }
  })
    and every one: Text, other: Text, label: Text {
      if @is_loaded_with(one, label) and @is_loaded_with(other, label) { one == other }
    }
}

pub spec fn State.is_loaded_with(self, name: Str, label: Str) -> Bool {
  @samplers.row(name) is some(sampler) and any own in sampler.loaded { own == label }
}

pub spec fn State.has_set_aside(self, name: Str, label: Text) -> Bool {
  @samplers.row(name) is some(sampler) and sampler.set_aside.has(label)
}

// Whether any sampler has reported water through this cartridge, and no order could record that.
pub spec fn State.is_set_aside_spec(self, label: Text) -> Bool {
  any name: Text { @has_set_aside(name, label) }
}

// Whether this change sets aside a cartridge that was aboard this sampler.
spec fn has_one_set_aside(before: State, after: State, name: Str) -> Bool {
  before.samplers.row(name) is some(sampler) and any label in sampler.aboard {
    after.is_set_aside_spec(label) and not before.is_set_aside_spec(label)
  }
}

// Each sampler's orders are numbered from 1 with no holes, and only its last may be unconfirmed.
pub spec fn State.are_orders_in_turn(self) -> Bool {
  every name: Text, number: Int {
    if @orders.row((name, number)) is not none {
      number == 1
        or (number > 1
          and @orders.row((name, number - 1)) is some(previous)
          and previous.outcome is not :unconfirmed)
    }
  }
}

pub proof fn new_state_is_valid() { claim State {}.is_valid() }

// Cleanings, reloads, keys and new orders neither begin a quarantine nor end one.
pub proof fn only_a_verdict_ends_quarantine(before: State, after: State, name: Text) {
  require every number: Int {
    before.orders.row((name, number))?.verdict == after.orders.row((name, number))?.verdict
  }

  claim before.is_quarantined(name) == after.is_quarantined(name)
}
