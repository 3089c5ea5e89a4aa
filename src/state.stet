// The stored data, and the queries on it. The rules for changing it are in state_rules.stet.
part state_rules, state_terms, proofs/state

import error
import server/saved_state { Tx }
import server/store
import ./access
import ./coverage { Cell }
import ./design { Design }
import ./orders { Order }
import ./quarantine
import ./sampler { Sampler }

pub data SamplerIndexes {
  study: store.Index<Text>,
  key_hash: store.Index<Text>,
  cartridge: store.Index<Text>,
  set_aside: store.Index<Text>,
}

pub SamplerIndexes is store.Indexes<Text, Sampler> {
  fn add_keys(edit self, _name: Text, sampler: Sampler) {
    claim every study: Text {
      @study.has(study) == ((old @study).has(study) or study == sampler.study)
    }

    claim every label: Text {
      @cartridge.has(label) == ((old @cartridge).has(label) or sampler.loaded.has(label))
    }

    claim every label: Text {
      @set_aside.has(label) == ((old @set_aside).has(label) or sampler.set_aside.has(label))
    }

    @study.add(sampler.study)
    if sampler.key_hash is some(hash) { @key_hash.add_unique(hash) }
    for label in sampler.loaded { @cartridge.add_unique(label) }
    for label in sampler.set_aside { @set_aside.add(label) }
  }
}

// A sampler's name, and the order's number there. The numbers count up from 1.
pub type OrderKey = (Text, Int)

pub data OrderIndexes { cartridge: store.Index<Text> }

// An order has its cartridge from the moment that it's made, and for good unless it's skipped.
pub OrderIndexes is store.Indexes<OrderKey, Order> {
  fn add_keys(edit self, _key: OrderKey, order: Order) {
    if order.outcome is not :skipped { @cartridge.add_unique(order.cartridge) }
  }
}

pub type State {
  pub studies: store.Table<Text, Design> = store.Table(),
  pub samplers: store.Table<Text, Sampler, store.InMemory, SamplerIndexes> = store.Table(),
  pub orders: store.Table<OrderKey, Order, store.InMemory, OrderIndexes> = store.Table(),
}

pub State is store.Tables

pub const database = saved_state.Database<State>.new()

// Returns the name of the sampler whose key has this hash.
pub fn State.sampler_with_key(self, hash: Str) -> Text? {
  (name, _) = try @samplers.find(it => it.key_hash, hash)
  name
}

pub fn State.design_of(self, sampler: Sampler) -> Design {
  @studies.get(sampler.study) else panic("a study is never removed")
}

pub fn State.history(self, sampler: Str) -> List<Order> {
  claim result == @orders_of(sampler)
  claim if @are_orders_in_turn() { @is_history(sampler, result) }

  spec own = @orders.entries().filter(row => row.0.0 == sampler)
  var history = List<Order>()
  for row in @orders.all().under(sampler) {
    invariant every i in 0..own.size { _rest.rows_left().has(own[i].0) == (i >= history.size) }
    invariant every key: OrderKey {
      if _rest.rows_left().get(key) is some(order) { own.has((key, order)) }
    }

    prove row.key() == own[history.size].0
    history.push(row.value())
  }

  prove history.size == own.size
  prove if @are_orders_in_turn() { @is_history(sampler, own.map(row => row.1)) } by {
    @rows_are_history(sampler, own)
  }

  history
}

// Whether the sampler owes a blank, and has no free cartridge to take it with.
pub fn State.lacks_closing_cartridge(self, sampler: Str) -> Bool {
  claim if @are_orders_in_turn() { result == @is_stranded(sampler) }

  if @has_free_cartridge(sampler) { return false }
  history = @history(sampler)
  proof {
    if @are_orders_in_turn() { @history_shows_debt(sampler, history) }
  }

  orders.owes_blank(history)
}

// Whether a full blank lies between this order and each of its sampler's cleanings.
pub fn State.is_clear_of_cleanings(self, name: Str, number: Int) -> Bool {
  claim if @are_orders_in_turn() { result == @is_apart_from_cleanings(name, number) }

  sampler = @samplers.get(name) else return false
  history = @history(name)
  previous = history[..number - 1].find_last_where(order => order.is_full_blank())
  next = history[number..].find_where(order => order.is_full_blank())
  prove every cleaned: Int {
    if @are_orders_in_turn() {
      @has_blank_between(name, number, cleaned)
        == ((previous is some(at) and cleaned <= at)
          or (next is some(ahead) and number + ahead < cleaned))
    }
  } by {
    prove every between: Int {
      if @are_orders_in_turn() and @orders.row((name, between)) is some(order) {
        1 <= between <= history.size
          and order == history[between - 1]
          and (between <= number or order == history[number..][between - number - 1])
      }
    }
  }

  sampler.cleanings.all(cleaning => {
    (previous is some(at) and cleaning.after_order <= at)
      or (next is some(ahead) and number + ahead < cleaning.after_order)
  })
}

fn State.is_in_quarantine(self, sampler: Str) -> Bool {
  claim if @are_orders_in_turn() { result == @is_quarantined(sampler) }

  history = @history(sampler)
  proof {
    if @are_orders_in_turn() { @history_shows_quarantine(sampler, history) }
  }

  quarantine.applies(history)
}

pub fn State.sampler_names(self, study: Str) -> List<Text> {
  claim result == @samplers_of(study)

  names = @samplers.all_with_key(it => it.study, study).keys()
  prove every name: Text { names.has(name) == (@samplers.row(name)?.study == study) }
  prove every name: Text {
    @samplers_of(study).has(name) == (@samplers.row(name)?.study == study)
  }

  prove every i in 1..names.size { names[i - 1] < names[i] }
  prove every i in 1..@samplers_of(study).size {
    @samplers_of(study)[i - 1] < @samplers_of(study)[i]
  }

  proof same_members_sorted(names, @samplers_of(study), (a, b) => a < b)
  names
}

pub fn State.cells(self, study: Str, design: Design, now: Moment) -> List<Cell> {
  claim result.size == design.targets.size
  claim every i in 0..result.size { result[i].target == design.targets[i] }
  claim if @are_orders_in_turn() {
    every i in 0..result.size {
      every figure: coverage.Figure {
        result[i].tally.of(figure) == @total(figure, study, design.targets[i], now)
      }
    }
  }

  names = @sampler_names(study)
  histories = names.map(name => @history(name))
  coverage.cells(design.targets, histories, now)
}

// Whether an order has used or reserved this cartridge.
pub fn State.is_taken(self, label: Str) -> Bool {
  claim result == @is_taken_spec(label)

  @orders.count_by(it => it.cartridge, label) > 0
}

// Whether an order that ran has this cartridge.
pub fn State.is_used(self, label: Str) -> Bool {
  claim result == @is_used_spec(label)

  @orders.all_with_key(it => it.cartridge, label).to_list().any(row => row.1.outcome is :ran(_))
}

// Whether any sampler has set this cartridge aside.
pub fn State.is_set_aside(self, label: Text) -> Bool {
  claim result == @is_set_aside_spec(label)

  @samplers.count_by(it => it.set_aside, label) > 0
}

// One sampler's report that water went through a cartridge outweighs any list that says otherwise.
pub fn State.without_set_aside(self, listed: [Text]) -> List<Text> {
  claim every label: Text {
    result.has(label) == (listed.has(label) and not @is_set_aside_spec(label))
  }

  listed.filter(label => not @is_set_aside(label))
}

// The cartridges that the sampler's next order may take.
pub fn State.free_cartridges(self, sampler: Sampler) -> List<Text> {
  claim every label in result { sampler.aboard.has(label) and @is_free_spec(label) }
  claim every label in sampler.aboard {
    if @is_free_spec(label) { result.has(label) }
  }

  sampler.aboard.filter(label => @is_free(label))
}

// Whether a new order may take this cartridge, in the sampler that has it aboard.
fn State.is_free(self, label: Text) -> Bool {
  claim result == @is_free_spec(label)

  not @is_taken(label) and not @is_set_aside(label)
}

fn State.has_free_cartridge(self, name: Str) -> Bool {
  claim result == @has_free_cartridge_spec(name)

  @samplers.get(name) is some(sampler) and sampler.aboard.any(label => @is_free(label))
}
