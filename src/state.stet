// The stored data, and the rules that every change to it has to pass.
import error
import server/saved_state { Tx }
import server/store
import ./access
import ./coverage { Cell }
import ./design { Design }
import ./orders { Order }
import ./sampler { Sampler }

pub data SamplerIndexes {
  study: store.Index<Text>,
  key_hash: store.Index<Text>,
  cartridge: store.Index<Text>,
}

pub SamplerIndexes is store.Indexes<Text, Sampler> {
  fn add_keys(edit self, _name: Text, sampler: Sampler) {
    @study.add(sampler.study)
    if sampler.key_hash is some(hash) { @key_hash.add_unique(hash) }
    for label in sampler.loaded { @cartridge.add_unique(label) }
  }
}

// A sampler's name, and the order's number there. The numbers count up from 1.
pub type OrderKey = (Text, Int)

pub data OrderIndexes { cartridge: store.Index<Text> }

// An order has its cartridge from the moment that it's made, and for good unless it's skipped.
pub OrderIndexes is store.Indexes<OrderKey, Order> {
  fn add_keys(edit self, _key: OrderKey, order: Order) {
    if order.outcome is not :skipped { @cartridge.add_unique(order.cartridge) }
  }
}

pub type State {
  pub studies: store.Table<Text, Design> = store.Table(),
  pub samplers: store.Table<Text, Sampler, store.InMemory, SamplerIndexes> = store.Table(),
  pub orders: store.Table<OrderKey, Order, store.InMemory, OrderIndexes> = store.Table(),
}

pub State is store.Tables

pub const database = saved_state.Database<State>.new()

// Returns the name of the sampler whose key has this hash.
pub fn State.sampler_with_key(self, hash: Str) -> Text? {
  (name, _) = try @samplers.find(it => it.key_hash, hash)
  name
}

pub fn State.design_of(self, sampler: Sampler) -> Design {
  @studies.get(sampler.study) else panic("a study is never removed")
}

pub fn State.history(self, sampler: Str) -> List<Order> { @orders.all().under(sampler).values() }

pub fn State.cells(self, study: Str, design: Design, now: Moment) -> List<Cell> {
  names = @samplers.all_with_key(it => it.study, study).keys()
  coverage.cells(design.targets, names.map(name => @history(name)), now)
}

pub spec fn State.orders_for(self, label: Str) -> Int {
  @orders.rows_with(it => it.cartridge, label).size()
}

pub spec fn State.keeps_cartridge(self, name: Str) -> Bool {
  @samplers.row(name) is some(sampler) and any label in sampler.aboard { @orders_for(label) == 0 }
}

pub fn State.add_order(edit self, key: OrderKey, order: Order) {
  claim @orders_for(order.cartridge) <= (old self).orders_for(order.cartridge) + 1
  claim every label: Text {
    if label != order.cartridge { @orders_for(label) == (old self).orders_for(label) }
  }

  @orders.insert(key, order)
}

// Whether no order has used or reserved this cartridge.
pub fn State.is_free(self, label: Str) -> Bool { @orders.count_by(it => it.cartridge, label) == 0 }

// The cartridges that the sampler's next order may take.
pub fn State.ready(self, sampler: Sampler) -> List<Text> {
  claim every label in result { sampler.aboard.has(label) and @orders_for(label) == 0 }

  sampler.aboard.filter(label => @is_free(label))
}

pub State is saved_state.Stored {
  // A key may be revoked while a request that used it waits for its turn.
  fn check_caller(self, user: saved_state.AppUser, _now: Moment) {
    hash = user.key_hash else return
    if @sampler_with_key(hash) is none { fail error.new(401, code: "key_revoked") }
  }

  fn rules(before: State, after: State, edit tx: Tx) {
    // A new table won't compile until it's listed here.
    State { studies: _, samplers: _, orders: _ } = after

    check_authors(before, after, edit tx)

    takes_free = after.orders.all_changes(before.orders, (_, was, now) => {
      was is not none
        or (now is some(order)
          and order.outcome is :unconfirmed
          and after.has_at_most_one_order_for(order.cartridge))
    })

    kept_takes_free = tx.keeps_rule("a new order's cartridge is in no other order", takes_free)
    proved require kept_takes_free

    stays = after.orders.all_changes(before.orders, (_, was, now) => {
      earlier = was else return true
      now is some(later) and later.follows_from(earlier)
    })

    kept_stays = tx.keeps_rule("an order keeps its cartridge, and is confirmed only once", stays)
    proved require kept_stays

    leaves_one = after.orders.all_changes(before.orders, ((name, _), was, now) => {
      is_new_sample = was is none and now is some(order) and not order.purpose.is_blank
      not is_new_sample or after.has_ready_cartridge(name)
    })

    kept_leaves_one = tx.keeps_rule("a sample leaves a cartridge for the closing blank", leaves_one)
    proved require kept_leaves_one
  }
}

fn check_authors(before: State, after: State, edit tx: Tx) {
  by_scientist = tx.role >= access.scientist_role
  studies_by_scientist = after.studies.all_changes(before.studies, (_, _, _) => by_scientist)
  tx.guard_rule("only a scientist changes a study", studies_by_scientist)

  verdicts_by_scientist = after.orders.all_changes(
    before.orders,
    (_, was, now) => by_scientist or was?.verdict == now?.verdict,
  )
  tx.guard_rule("only a scientist judges a blank", verdicts_by_scientist)

  own_row = after.samplers.all_changes(before.samplers, (name, _, _) => access.speaks_for(tx, name))
  own_orders =
    after.orders.all_changes(before.orders, ((name, _), _, _) => access.speaks_for(tx, name))
  tx.guard_rule("a sampler speaks only for itself", own_row and own_orders)

  freed_by_sampler = after.orders.all_changes(before.orders, ((name, _), _, now) => {
    now?.outcome != :skipped or tx.user_id == access.sampler_id(name)
  })

  tx.guard_rule("only its sampler gives a reserved cartridge back", freed_by_sampler)
}

fn State.has_at_most_one_order_for(self, label: Str) -> Bool {
  claim result == (@orders_for(label) <= 1)

  @orders.count_by(it => it.cartridge, label) <= 1
}

fn State.has_ready_cartridge(self, name: Str) -> Bool {
  claim result == @keeps_cartridge(name)

  @samplers.get(name) is some(sampler) and sampler.aboard.any(label => @is_free(label))
}
