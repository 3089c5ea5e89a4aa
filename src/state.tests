// These tests break each rule in `State.rules` on purpose. The routes never do, so nothing else
// would notice if a rule were weakened or removed.
import ./design { Target }
import ./histories { order_of }

// Returns the name of the rule that this edit breaks, or "" if it breaks none.
fn broken_rule(before: State, user: Str, role: Int, make_edit: fn(edit State)) -> Text {
  var after = copy before, tx = saved_state.fake_tx(user, Moment.epoch(), role)
  make_edit(edit after)
  saved_state.run_rules(before, after, edit tx)
  if tx.broken_rule is some(broken) { "{broken.text()}" } else { "" }
}

fn add_study(edit state: State) {
  target = Target { tide: :ebb, salinity_from: 0, salinity_below: 35, needed: 2 }
  state.studies.put("eels", Design { targets: [target], volume_ml: 1000, samples_per_blank: 5 })
}

test "only a scientist changes a study" {
  expect broken_rule(State {}, "ann", access.scientist_role, add_study) == ""
  expect broken_rule(State {}, "tom", access.technician_role, add_study)
    == "only a scientist changes a study"
}

fn add_sampler(edit state: State, name: Str) {
  state.samplers.put(name, Sampler {
    study: "eels",
    capacity: 4,
    key_hash: none,
    aboard: ["a", "b"],
  })
}

test "a sampler speaks only for itself" {
  expect broken_rule(State {}, "sampler:pier", 0, state => add_sampler(edit state, "pier")) == ""
  expect broken_rule(State {}, "sampler:buoy", 0, state => add_sampler(edit state, "pier"))
    == "a sampler speaks only for itself"
  expect broken_rule(pier_with('?'), "sampler:buoy", 0, state => set_order(edit state, 1, 's', "a"))
    == "a sampler speaks only for itself"
}

fn set_order(edit state: State, number: Int, letter: u8, cartridge: Str) {
  state.orders.put(("pier", number), order_of(letter, cartridge))
}

// A sampler with the cartridges a and b, and one order, which is for a.
fn pier_with(letter: u8) -> State {
  var state = State {}
  add_sampler(edit state, "pier")
  set_order(edit state, 1, letter, "a")
  state
}

fn broken_by_pier(first_order: u8, make_edit: fn(edit State)) -> Text {
  broken_rule(pier_with(first_order), "sampler:pier", access.sampler_role, make_edit)
}

test "a new order's cartridge is in no other order" {
  expect broken_by_pier('-', state => set_order(edit state, 2, '!', "a")) == ""
  expect broken_by_pier(each('s', 'x', '?'), state => set_order(edit state, 2, '!', "a"))
    == "a new order's cartridge is in no other order"
}

test "an order keeps its cartridge, and is confirmed only once" {
  rule = "an order keeps its cartridge, and is confirmed only once"
  expect broken_by_pier('?', state => set_order(edit state, 1, each('s', 'x', '-'), "a")) == ""
  expect broken_by_pier('?', state => set_order(edit state, 1, '?', "b")) == rule
  expect broken_by_pier('?', state => state.orders.remove(("pier", 1))) == rule
  expect broken_by_pier('s', state => set_order(edit state, 1, each('?', 'x', '-'), "a")) == rule
}

test "a sample leaves a cartridge for the closing blank" {
  expect broken_by_pier('-', state => set_order(edit state, 2, '?', "b")) == ""
  expect broken_by_pier('s', state => set_order(edit state, 2, '!', "b")) == ""
  expect broken_by_pier('s', state => set_order(edit state, 2, '?', "b"))
    == "a sample leaves a cartridge for the closing blank"
}

test "only a scientist judges a blank" {
  for (role, rule) in [
    (access.scientist_role, ""),
    (access.technician_role, "only a scientist judges a blank"),
  ] {
    expect broken_rule(pier_with('b'), "ann", role, state => set_order(edit state, 1, 'f', "a"))
      == rule
  }
}

test "only its sampler gives a reserved cartridge back" {
  expect broken_rule(
    pier_with('?'),
    "ann",
    access.scientist_role,
    state => set_order(edit state, 1, '-', "a"),
  ) == "only its sampler gives a reserved cartridge back"
}
