// These tests break each rule in `State.rules` on purpose. The routes never do, so nothing else
// would notice if a rule were weakened or removed.
import ./design { Target }
import ./histories { order_of }
import ./sampler { Cleaning, Report }

// Returns the name of the rule that this edit breaks, or "" if it breaks none.
fn broken_rule(before: State, user: Str, role: Int, make_edit: fn(edit State)) -> Text {
  var after = copy before, tx = saved_state.fake_tx(user, Moment.epoch(), role)
  make_edit(edit after)
  saved_state.run_rules(before, after, edit tx)
  if tx.broken_rule is some(broken) { "{broken.text()}" } else { "" }
}

fn add_study(edit state: State) {
  target = Target { tide: :ebb, salinity_from: 0, salinity_below: 35, needed: 2 }
  state.studies.put("eels", Design { targets: [target], volume_ml: 1000, samples_per_blank: 5 })
}

test "only a scientist changes a study" {
  expect broken_rule(State {}, "ann", access.scientist_role, add_study) == ""
  expect broken_rule(State {}, "tom", access.technician_role, add_study)
    == "only a scientist changes a study"
}

fn add_sampler(edit state: State, name: Str) {
  state.samplers.put(name, Sampler {
    study: "eels",
    capacity: 4,
    key_hash: none,
    loaded: ["a", "b"],
    aboard: ["a", "b"],
  })
}

fn note_check_in(edit state: State) {
  _ = state.samplers.update("pier", row => { row.checked_in_at = Moment.epoch() })
}

test "a sampler speaks only for itself" {
  expect broken_rule(pier_with('?'), "sampler:pier", 0, note_check_in) == ""
  expect broken_rule(pier_with('?'), "sampler:buoy", 0, note_check_in)
    == "a sampler speaks only for itself"
  expect broken_rule(pier_with('?'), "sampler:buoy", 0, state => set_order(edit state, 1, 's', "a"))
    == "a sampler speaks only for itself"
}

fn set_order(edit state: State, number: Int, letter: u8, cartridge: Str) {
  state.orders.put(("pier", number), order_of(letter, cartridge))
}

// A sampler with the cartridges a and b, and one order, which is for a.
fn pier_with(letter: u8) -> State {
  var state = State {}
  add_study(edit state)
  add_sampler(edit state, "pier")
  set_order(edit state, 1, letter, "a")
  state
}

fn broken_by_pier(first_order: u8, make_edit: fn(edit State)) -> Text {
  broken_rule(pier_with(first_order), "sampler:pier", access.sampler_role, make_edit)
}

test "a new order's cartridge is in no other order" {
  expect broken_by_pier('-', state => set_order(edit state, 2, '!', "a")) == ""
  expect broken_by_pier(each('s', 'x', '?'), state => set_order(edit state, 2, '!', "a"))
    == "a new order's cartridge is in no other order"
}

test "an order keeps its cartridge, and is confirmed only once" {
  rule = "an order keeps its cartridge, and is confirmed only once"
  expect broken_by_pier('?', state => set_order(edit state, 1, each('s', 'x'), "a")) == ""
  expect broken_by_pier('?', state => set_order(edit state, 1, '?', "b")) == rule
  expect broken_by_pier('?', state => state.orders.remove(("pier", 1))) == rule
  expect broken_by_pier('s', state => set_order(edit state, 1, each('?', 'x', '-'), "a")) == rule
}

fn add_closing_blank(edit state: State, key: OrderKey, cartridge: Str) {
  state.orders.put(key, Order { ..order_of('!', cartridge), purpose: :closing_blank })
}

test "a new order's cartridge is aboard its sampler" {
  expect broken_by_pier('-', state => set_order(edit state, 2, '?', "b")) == ""
  expect broken_by_pier('-', state => set_order(edit state, 2, '?', "elsewhere"))
    == "a new order's cartridge is aboard its sampler"
  expect broken_by_staff('s', state => add_closing_blank(edit state, ("nobody", 1), "b"))
    == "a new order's cartridge is aboard its sampler"
}

test "a new order's cartridge isn't set aside" {
  var before = pier_with('-')
  before.samplers.put("buoy", Sampler { study: "eels", capacity: 4, key_hash: none })
  _ = before.samplers.update(each("pier", "buoy"), row => row.set_aside.push("a"))
  for (label, rule) in [("b", ""), ("a", "a new order's cartridge isn't set aside")] {
    expect broken_rule(before, "sampler:pier", access.sampler_role, state => {
      add_closing_blank(edit state, ("pier", 2), label)
    }) == rule
  }
}

fn put_set_aside(edit state: State, labels: [Text]) {
  _ = state.samplers.update("pier", row => { row.set_aside = copy labels })
}

test "only a sampler sets a cartridge aside, and for good" {
  rule = "only a sampler sets a cartridge aside, and for good"
  expect broken_by_pier('-', state => put_set_aside(edit state, ["a"])) == ""
  expect broken_by_staff('-', state => put_set_aside(edit state, ["a"])) == rule

  var before = pier_with('-')
  put_set_aside(edit before, ["a"])
  expect broken_rule(before, "sampler:pier", 0, state => put_set_aside(edit state, ["b"])) == rule
}

test "only the closing blank takes the last cartridge" {
  expect broken_by_pier('-', state => set_order(edit state, 2, '?', "b")) == ""
  expect broken_by_pier('s', state => add_closing_blank(edit state, ("pier", 2), "b")) == ""
  expect broken_by_pier('s', state => set_order(edit state, 2, each('?', '!'), "b"))
    == "only the closing blank takes the last cartridge"
}

fn set_load(edit state: State, loaded: [Text], aboard: [Text]) {
  _ = state.samplers.update("pier", row => {
    (row.loaded, row.aboard) = (copy loaded, copy aboard)
  })
}

test "a reload leaves a cartridge for a blank that's owed" {
  rule = "a reload leaves a cartridge for a blank that's owed"
  expect broken_by_staff(each('s', '?'), state => set_load(edit state, ["c"], ["c"])) == ""
  expect broken_by_staff(each('x', '-', 'b'), state => set_load(edit state, [], [])) == ""
  expect broken_by_staff(each('s', '?'), state => set_load(edit state, [], [])) == rule
  expect broken_by_staff(each('s', '?'), state => set_load(edit state, ["a"], ["a"])) == rule

  // Only the sampler can say that a cartridge has gone, and it can't unload one.
  expect broken_by_pier('s', state => set_load(edit state, ["a", "b"], [])) == ""
  expect broken_by_staff('s', state => set_load(edit state, ["a", "b"], [])) == rule
  expect broken_by_pier('s', state => set_load(edit state, [], [])) == rule
}

test "only a scientist judges a blank" {
  for (role, rule) in [
    (access.scientist_role, ""),
    (access.technician_role, "only a scientist judges a blank"),
  ] {
    expect broken_rule(pier_with('b'), "ann", role, state => set_order(edit state, 1, 'f', "a"))
      == rule
  }
}

fn set_struck(edit state: State, is_struck: Bool) {
  _ = state.orders.update(("pier", 1), order => { order.is_struck = is_struck })
}

test "only a scientist strikes or restores a sample" {
  was_struck = each(false, true)
  var before = pier_with('s')
  set_struck(edit before, was_struck)
  refused = "only a scientist strikes or restores a sample"
  for (user, role, rule) in [
    ("ann", access.scientist_role, ""),
    ("tom", access.technician_role, refused),
    ("sampler:pier", access.sampler_role, refused),
  ] {
    expect broken_rule(before, user, role, state => set_struck(edit state, not was_struck)) == rule
  }
}

fn accept_first(edit state: State) { set_order(edit state, 1, 'a', "a") }

test "only a scientist accepts a sample" {
  rule = "only a scientist accepts a sample"
  expect broken_by_staff('x', accept_first) == ""
  expect broken_rule(pier_with('x'), "tom", access.technician_role, accept_first) == rule
  expect broken_by_pier(each('x', '?'), accept_first) == rule
}

test "an acceptance is never lost, and its volume never changes" {
  expect broken_by_staff('a', state => set_struck(edit state, true)) == ""
  expect broken_by_staff('a', state => set_order(edit state, 1, 'x', "a"))
    == "an acceptance is never lost"
  expect broken_by_staff(each('x', 'a'), state => {
    state.orders.put(("pier", 1), Order { ..order_of('a', "a"), outcome: :ran(998) })
  }) == "an order keeps its cartridge, and is confirmed only once"
}

fn set_reported(edit state: State, reported_ml: design.Milliliters?) {
  _ = state.orders.update(("pier", 1), order => { order.reported_ml = reported_ml })
}

test "only its sampler contradicts a volume, and that stays shown" {
  rule = "only its sampler contradicts a volume, and that stays shown"
  expect broken_by_pier('s', state => set_reported(edit state, 100)) == ""
  expect broken_by_staff('s', state => set_reported(edit state, 100)) == rule

  var before = pier_with('s')
  set_reported(edit before, 100)
  expect broken_rule(before, "sampler:pier", 0, state => set_reported(edit state, 0)) == ""
  expect broken_rule(before, "sampler:pier", 0, state => set_reported(edit state, none)) == rule
}

test "an acceptance calls for no blank that can't be taken" {
  for (second, rule) in [
    (u8('r'), "an acceptance calls for no blank that can't be taken"),
    ('k', "an acceptance calls for no blank that can't be taken"),
    ('b', ""),  // It's been taken.
    ('s', ""),  // It was owed already.
  ] {
    var before = pier_with('x')
    set_order(edit before, 2, second, "b")
    expect broken_rule(before, "ann", access.scientist_role, accept_first) == rule
  }
}

fn set_verdict(edit state: State, verdict: orders.Verdict?) {
  _ = state.orders.update(("pier", 1), order => { order.verdict = verdict })
}

test "a verdict stays, and needs a blank that can show it" {
  rule = "a verdict stays, and needs a blank that can show it"
  expect broken_by_staff(each('b', 'f'), state => set_verdict(edit state, :clean)) == ""
  expect broken_by_staff(each('b', 'c', 'k'), state => set_verdict(edit state, :failed)) == ""
  expect broken_by_staff(each('k', '!'), state => set_verdict(edit state, :clean)) == rule
  expect broken_by_staff('!', state => set_verdict(edit state, :failed)) == rule
  expect broken_by_staff(each('c', 'f'), state => set_verdict(edit state, none)) == rule
}

// Skips the first order, whose cartridge is a, after a check-in with this report and list.
fn skip_after(edit state: State, report: Report?, aboard: [Text], strays: [Text] = []) {
  _ = state.samplers.update("pier", row => {
    (row.report, row.aboard, row.strays) = (report, copy aboard, copy strays)
  })

  set_order(edit state, 1, '-', "a")
}

test "only its sampler gives a reserved cartridge back, untouched" {
  rule = "only its sampler gives a reserved cartridge back, untouched"
  nothing = Report { order: 1, volume_ml: 0 }
  expect broken_by_pier('?', state => skip_after(edit state, nothing, ["a", "b"])) == ""
  expect broken_by_pier('?', state => skip_after(edit state, nothing, ["b"], strays: ["a"])) == ""
  expect broken_by_staff('?', state => skip_after(edit state, nothing, ["a", "b"])) == rule
  expect broken_by_pier('?', state => skip_after(edit state, nothing, ["b"])) == rule

  others: List<Report?> = [
    none,
    Report { order: 1, volume_ml: 1 },
    Report { order: 2, volume_ml: 0 },
    Report { order: 1, volume_ml: 0, cartridge: "b" },
  ]
  for report in others {
    expect broken_by_pier('?', state => skip_after(edit state, report, ["a", "b"])) == rule
  }
}

test "a new order follows its sampler's last, once confirmed" {
  rule = "a new order follows its sampler's last, once confirmed"
  expect broken_by_pier('s', state => add_closing_blank(edit state, ("pier", 2), "b")) == ""
  expect broken_by_pier('s', state => add_closing_blank(edit state, ("pier", each(-1, 0, 3)), "b"))
    == rule
  expect broken_by_pier('?', state => add_closing_blank(edit state, ("pier", 2), "b")) == rule
}

fn broken_by_staff(first_order: u8, make_edit: fn(edit State)) -> Text {
  broken_rule(pier_with(first_order), "ann", access.scientist_role, make_edit)
}

test "no sample is ordered in quarantine" {
  var before = pier_with('f')
  set_load(edit before, ["b", "c"], ["b", "c"])
  for (letter, rule) in [(u8('!'), ""), ('?', "no sample is ordered in quarantine")] {
    expect broken_rule(before, "sampler:pier", 0, state => set_order(edit state, 2, letter, "b"))
      == rule
  }
}

fn set_cleanings(edit state: State, after_orders: [Int], by: Str = "ann") {
  _ = state.samplers.update("pier", row => {
    row.cleanings =
      after_orders.map(after_order => Cleaning { after_order, cleaned_at: Moment.epoch(), by })
  })
}

test "only staff record a cleaning" {
  expect broken_by_staff('b', state => set_cleanings(edit state, [1])) == ""
  expect broken_by_pier('b', state => set_cleanings(edit state, [1]))
    == "only staff record a cleaning"
}

test "a cleaning follows every order, and any blank that's owed" {
  rule = "a cleaning follows every order, and any blank that's owed"
  expect broken_by_staff(each('x', '-', 'k', 'f'), state => set_cleanings(edit state, [1])) == ""
  expect broken_by_staff(each('s', '?', '!'), state => set_cleanings(edit state, [1])) == rule
  expect broken_by_staff('b', state => set_cleanings(edit state, [each(0, 2)])) == rule
}

test "a cleaning is never changed or lost" {
  rule = "a cleaning is never changed or lost"
  var before = pier_with('b')
  set_cleanings(edit before, [0])
  role = access.scientist_role
  expect broken_rule(before, "ann", role, state => set_cleanings(edit state, [0, 1])) == ""
  expect broken_rule(before, "ann", role, state => set_cleanings(edit state, [])) == rule
  expect broken_rule(before, "ann", role, state => set_cleanings(edit state, [1])) == rule
  expect broken_rule(before, "ann", role, state => set_cleanings(edit state, [0], "tom")) == rule
}

// Accepts the x among these orders.
fn broken_by_accepting(letters: Str, cleaned_after: [Int]) -> Text {
  var before = pier_with('x')
  for at, letter in letters.bytes { set_order(edit before, at + 1, letter, "c{at}") }
  set_cleanings(edit before, cleaned_after)
  at = letters.find('x') else panic("there's no clog")
  broken_rule(before, "ann", access.scientist_role, state => {
    set_order(edit state, at + 1, 'a', "c{at}")
  })
}

test "a full blank lies between a cleaning and an accepted sample" {
  rule = "a full blank lies between a cleaning and an accepted sample"
  expect broken_by_accepting(each("bxb", "fxc"), [0, 3]) == ""
  expect broken_by_accepting("bxb", [each(1, 2)]) == rule
  expect broken_by_accepting(each("kxb", "bxk", "bx_"), [0, 3]) == rule
}

test "a study stays, and so do its samplers" {
  rule = "a study stays, and so do its samplers"
  expect broken_by_staff('s', state => add_sampler(edit state, "buoy")) == ""
  expect broken_by_staff('s', state => state.studies.remove("eels")) == rule
  expect broken_by_staff('s', state => state.samplers.remove("pier")) == rule
  expect broken_by_staff('s', state => {
    _ = state.samplers.update("pier", row => { row.study = "seals" })
  }) == rule

  expect broken_rule(
    State {},
    "ann",
    access.scientist_role,
    state => add_sampler(edit state, "pier"),
  ) == rule
}

// As text, "pier" begins "pier2", and order 10 comes before order 2.
test "a study's count has all of its own samplers, each with its orders in order" {
  var state = pier_with('s')
  for number in 2..=10 {
    set_order(
      edit state,
      number,
      if number == 3 { 'c' } else if number == 10 { 'f' } else { 's' },
      "c{number}",
    )
  }

  for (name, study) in [("pier2", "eels"), ("weir", "eels2")] {
    state.samplers.put(name, Sampler { study, capacity: 4, key_hash: none })
    state.orders.put((name, 1), order_of('s', name))
  }

  design = state.studies.get("eels") else panic("pier_with adds the study")
  expect state.cells("eels", design, Moment.epoch())[0].tally
    == coverage.Tally { counted: 3, verified: 2, contaminated: 6 }
}
