// The routes with which technicians look after samplers.
import codec
import error
import json { Json }
import server/auth
import server/http { Body, Request, Response, Staff }
import server/verbs { Verbs }
import ./names { Name }
import ./no_body { require_no_body }
import ./orders
import ./quarantine
import ./sampler { Capacity, Cleaning, Labels, Sampler }
import ./state { database, State }

pub fn add_routes(edit router: http.Router<Text>) {
  router.read("GET /samplers", list)
  router.read("GET /samplers/:sampler", show)
  router.write("POST /samplers", register)
  router.write("PUT /samplers/:sampler/cartridges", reload)
  router.write("POST /samplers/:sampler/close", close)
  router.write("POST /samplers/:sampler/cleanings", clean)
  router.write("POST /samplers/:sampler/key", replace_key)
  router.write("DELETE /samplers/:sampler/key", retire)
}

data SamplerView {
  name: Text,
  study: Text,
  capacity: Int,
  free: List<Text>,
  missing: List<Text>,  // loaded and in no order, but no longer there, or set aside
  unconfirmed_order: Int?,
  owes_blank: Bool,
  is_closed: Bool,
  is_retired: Bool,
  checked_in_at: Moment?,
  quarantine: quarantine.Stage?,
  cleanings: List<Cleaning>,
}

SamplerView is Json {
  writes_null = true
  free as "ready"
  is_closed as "is_closing"
}

fn view_of(state: State, name: Str, sampler: Sampler) -> SamplerView {
  (history, free) = (state.history(name), state.free_cartridges(sampler))
  SamplerView {
    name,
    study: sampler.study,
    capacity: sampler.capacity,
    free,
    missing: sampler.loaded.filter(label => not state.is_taken(label) and not free.has(label)),
    unconfirmed_order: if orders.unconfirmed(history) is none { none } else { history.size },
    owes_blank: orders.owes_blank(history),
    is_closed: sampler.is_closed,
    is_retired: sampler.key_hash is none,
    checked_in_at: sampler.checked_in_at,
    quarantine: quarantine.stage(sampler, history),
    cleanings: sampler.cleanings,
  }
}

data SamplerNames is Json { samplers: List<Text> }

fn list(_: Staff<Text>, request: Request) -> SamplerNames {
  database.read(request, state => SamplerNames { samplers: state.samplers.all().keys() })
}

fn show(_: Staff<Text>, request: Request, sampler: Name) -> SamplerView {
  database.read(request, state => view_of(state, sampler, error.found(state.samplers.get(sampler))))
}

data NewSampler is Json { name: Name, study: Name, capacity: Capacity }

fn register(caller: Staff<Text>, request: Request, new: NewSampler) -> Response {
  key = auth.new_token()
  key_hash = codec.hex(key.hash)
  response = database.write(request, caller, (state, _) => {
    if not state.studies.has(new.study) { fail error.not_found("there's no such study") }
    if state.samplers.has(new.name) {
      fail error.conflict("a sampler has that name", code: "name_taken")
    }

    sampler = Sampler { study: new.study, capacity: new.capacity, key_hash }
    state.samplers.insert(new.name, sampler)
    http.json_of(201, view_of(state, new.name, sampler))
  })

  response.with_token("key", key)
}

// All of the unused cartridges that are now in the sampler, including any that were left in it.
data Load is Json { cartridges: Labels }

fn reload(caller: Staff<Text>, request: Request, sampler: Name, load: Load) -> Response {
  database.write(request, caller, (state, _) => {
    var row = error.found(state.samplers.get(sampler))
    if load.cartridges.size > row.capacity {
      fail error.conflict("the sampler doesn't hold that many", code: "over_capacity")
    }

    for at, label in load.cartridges {
      if refusal_of(state, sampler, label) is some(refusal) {
        fail error.with_field(refusal, "cartridges[{at}]")
      }
    }

    row.loaded = load.cartridges.map(label => Text(label))
    row.aboard = row.loaded
    if row.is_closed { row.reopened_after = state.orders.count_under(sampler) }
    row.is_closed = false
    state.samplers.put(sampler, row)
    if state.lacks_closing_cartridge(sampler) {
      fail error.conflict("the sampler needs a cartridge for its closing blank", code: "blank_owed")
    }

    http.json_of(200, view_of(state, sampler, row))
  })
}

// Returns why this cartridge can't go in this sampler, if it can't.
fn refusal_of(state: State, sampler: Str, label: Str) -> error.Error? {
  claim if result is none {
    every other: Text { other == sampler or not state.is_loaded_with(other, label) }
  }

  if state.is_set_aside(label) {
    return error.conflict("a sampler has reported using that cartridge", code: "cartridge_used")
  }

  if state.orders.find(it => it.cartridge, label) is some(((orderer, _), order)) {
    if order.outcome is not :unconfirmed {
      return error.conflict("that cartridge has been used", code: "cartridge_used")
    }

    if orderer != sampler {
      return error.conflict("an unconfirmed order has that cartridge", code: "cartridge_reserved")
    }
  }

  if state.samplers.find(it => it.cartridge, label) is some((holder, _)) and holder != sampler {
    return error.conflict("that cartridge is in another sampler", code: "cartridge_elsewhere")
  }

  none
}

// The sampler takes its closing blank at its next check-in, if it owes one.
fn close(caller: Staff<Text>, request: Request, sampler: Name, body: Body) -> Response {
  require_no_body(body)
  database.write(request, caller, (state, _) => {
    var row = error.found(state.samplers.get(sampler))
    row.is_closed = true
    state.samplers.put(sampler, row)
    http.json_of(200, view_of(state, sampler, row))
  })
}

fn clean(caller: Staff<Text>, request: Request, sampler: Name, body: Body) -> Response {
  require_no_body(body)
  database.write(request, caller, (state, tx) => {
    row = add_cleaning(edit state, sampler, tx.user_id, tx.now)
    http.json_of(200, view_of(state, sampler, row))
  })
}

// Cleaning washes away what a closing blank would show, so that has to come first.
fn add_cleaning(edit state: State, name: Str, by: Str, now: Moment) -> Sampler {
  claim if succeeds and (old state).are_orders_in_turn() {
    result.cleanings.last() is some(latest) and state.is_checked_up_to(name, latest.after_order)
  }

  var row = error.found(state.samplers.get(name))
  history = state.history(name)
  if orders.unconfirmed(history) is not none {
    fail error.conflict("the sampler has an order to confirm first", code: "unconfirmed")
  }

  if orders.owes_blank(history) {
    fail error.conflict("the sampler has to take its closing blank first", code: "blank_owed")
  }

  if row.cleanings.last()?.after_order != history.size {
    row.cleanings.push(Cleaning { after_order: history.size, cleaned_at: now, by })
    state.samplers.put(name, row)
  }

  proof {
    if state.are_orders_in_turn() { state.history_shows_debt(name, history) }
  }

  row
}

// This also brings a retired sampler back.
fn replace_key(caller: Staff<Text>, request: Request, sampler: Name, body: Body) -> Response {
  require_no_body(body)
  key = auth.new_token()
  key_hash = codec.hex(key.hash)
  response = database.write(request, caller, (state, _) => {
    if not state.samplers.update(sampler, row => { row.key_hash = key_hash }) {
      fail error.not_found()
    }

    http.empty(204)
  })

  response.with_token("key", key)
}

fn retire(caller: Staff<Text>, request: Request, sampler: Name, body: Body) -> Response {
  require_no_body(body)
  database.write(request, caller, (state, tx) => {
    tx.allow_when_full()  // A stolen sampler has to be shut out even then.
    if not state.samplers.update(sampler, row => { row.key_hash = none }) { fail error.not_found() }
    http.empty(204)
  })
}
