// These tests break each rule in `State.rules` on purpose. The routes never do, so nothing else
// would notice if a rule were weakened or removed.
import ./design { Target }

// Returns the name of the rule that this edit breaks, or "" if it breaks none.
fn broken_rule(before: State, user: Str, role: Int, make_edit: fn(edit State)) -> Text {
  var after = copy before, tx = saved_state.fake_tx(user, Moment.epoch(), role)
  make_edit(edit after)
  saved_state.run_rules(before, after, edit tx)
  if tx.broken_rule is some(broken) { "{broken.text()}" } else { "" }
}

fn add_study(edit state: State) {
  target = Target { tide: :ebb, salinity_from: 0, salinity_below: 35, needed: 2 }
  state.studies.put("eels", Design { targets: [target], volume_ml: 1000, samples_per_blank: 5 })
}

test "only a scientist changes a study" {
  expect broken_rule(State {}, "ann", access.scientist_role, add_study) == ""
  expect broken_rule(State {}, "tom", access.technician_role, add_study)
    == "only a scientist changes a study"
}

fn add_sampler(edit state: State, name: Str) {
  state.samplers.put(name, Sampler { study: "eels", capacity: 4, key_hash: none })
}

test "a sampler speaks only for itself" {
  expect broken_rule(State {}, "sampler:pier", 0, state => add_sampler(edit state, "pier")) == ""
  expect broken_rule(State {}, "sampler:buoy", 0, state => add_sampler(edit state, "pier"))
    == "a sampler speaks only for itself"
}
