// A sampler's check-in: it confirms its last order, and is told what to do next.
import json { Json }
import server/http { Request, Response, SignedIn }
import server/rules
import server/verbs { Verbs }
import ./access
import ./design { Conditions, Milliliters, Tide }
import ./names { Name }
import ./orders { Order, Purpose }
import ./planner { Situation }
import ./quarantine
import ./sampler { Report }
import ./state { database, OrderKey, State }
import ./tolerant_readers { Listing, Reading }

pub fn add_routes(edit router: http.Router<Text>) {
  router.write("POST /samplers/:sampler/check-ins", check_in)
}

pub data CheckIn is Json {
  tide: Tide? = none,
  salinity: Reading = Reading {},
  remaining: Listing,  // the cartridges that it hasn't started on
  report: Report? = none,
}

pub data Run { order: Int, purpose: Purpose, cartridge: Text, volume_ml: Int }
pub data Confirm { order: Int }
pub data Wait { reason: planner.Reason }
pub type Instruction = run(Run) | confirm(Confirm) | wait(Wait)
pub Instruction is Json { tag = :member("action") }

// A report that doesn't match the record doesn't fail the check-in. Nobody is there to mend it, and
// the sampler would never get to its closing blank.
pub type Receipt = recorded | already_recorded | contradicts_record | unknown_order

data Answer is Json { receipt: Receipt?, next: Instruction }

fn check_in(caller: SignedIn<Text>, request: Request, sampler: Name, sent: CheckIn) -> Response {
  access.require_sampler(caller, sampler)

  // A check-in is safe to repeat as it is, and a stored reply could order a cartridge that's spent.
  database.write(request, rules.caller(caller).ignore_idempotency_key(), (state, tx) => {
    // This can't happen after `require_sampler`, but the prover doesn't know that `tx.user_id` is
    // the caller's id. It needs that for the stored rules on what only a sampler may do.
    if tx.user_id != access.sampler_id(sampler) { panic("a change is made for its caller") }
    http.json_of(200, answer(edit state, sampler, sent, tx.now))
  })
}

spec fn names_another(report: Report, order: Order) -> Bool {
  report.cartridge is some(named) and named != order.cartridge
}

// What this check-in makes of one of its sampler's orders.
spec fn outcome_after(sent: CheckIn, number: Int, order: Order) -> orders.Outcome {
  :unconfirmed = order.outcome else return order.outcome
  report = sent.report else return :unconfirmed
  if report.order != number or names_another(report, order) { return :unconfirmed }
  is_listed = any label in sent.remaining.labels { label == order.cartridge }
  if report.volume_ml == 0 and is_listed { :skipped } else { :ran(report.volume_ml) }
}

spec fn reported_ml_after(sent: CheckIn, number: Int, order: Order) -> Milliliters? {
  if order.outcome is :ran(recorded)
      and sent.report is some(report)
      and report.order == number
      and not names_another(report, order)
      and report.volume_ml != recorded {
    report.volume_ml
  } else {
    order.reported_ml
  }
}

// Whether this check-in reports water through the cartridge of an order that was skipped, or
// through a loaded one that hasn't run, under a number that has no order for it.
spec fn admits_running(state: State, name: Str, sent: CheckIn, label: Str) -> Bool {
  report = sent.report else return false
  if report.volume_ml == 0 { return false }
  if state.orders.row((name, report.order)) is some(order) and order.cartridge == label {
    order.outcome is :skipped and not names_another(report, order)
  } else {
    report.cartridge is some(named)
      and named == label
      and state.is_loaded_with(name, label)
      and not state.is_used_spec(label)
  }
}

// Whether this is what's stored of one of the sampler's orders, which hasn't been confirmed.
spec fn is_open_order(state: State, name: Str, told: Run) -> Bool {
  state.orders.row((name, told.order)) is some(order)
    and order.outcome is :unconfirmed
    and (order.purpose, order.cartridge) == (told.purpose, told.cartridge)
    and order.volume_ml == told.volume_ml
}

spec fn added(before: State, after: State, key: OrderKey) -> Order? {
  if before.orders.row(key) is none { after.orders.row(key) } else { none }
}

// Makes all of a check-in's changes.
fn answer(edit state: State, name: Str, sent: CheckIn, now: Moment) -> Answer {
  // An order is skipped exactly when it's reported at 0 ml with its cartridge still listed. Any
  // other first report is saved as it's sent, and another volume for an order that ran is kept
  // beside the record. Nothing else about an order changes.
  claim every key: OrderKey {
    if (old state).orders.row(key) is some(was) {
      state.orders.row(key)
        == if key.0 == name {
          Order {
            ..was,
            outcome: outcome_after(sent, key.1, was),
            reported_ml: reported_ml_after(sent, key.1, was),
          }
        } else {
          was
        }
    }
  }

  // A sampler is only told to run its own unconfirmed order, on a cartridge that it just listed.
  claim if (old state).are_orders_in_turn() and result.next is :run(told) {
    is_open_order(state, name, told)
      and any label in sent.remaining.labels { label == told.cartridge }
  }

  // A sample is on record under the water in which the sampler is told to take it.
  claim if (old state).are_orders_in_turn() and result.next is :run(told) {
    told.purpose.is_blank
      or state.orders.row((name, told.order))?.water
        == Conditions { tide: sent.tide, salinity: sent.salinity.value }
  }

  // No sample is ordered, or sent again, in unknown water.
  claim if result.next is :run(told) and not told.purpose.is_blank {
    sent.tide is not none and sent.salinity.value is not none
  }

  // Nor is one while the sampler is in quarantine.
  claim if (old state).are_orders_in_turn() and result.next is :run(told) {
    told.purpose.is_blank or not state.is_quarantined(name)
  }

  // A cartridge is set aside exactly when the sampler admits running it, and no sampler is told to
  // run it from then on.
  claim every label: Text {
    state.has_set_aside(name, label)
      == ((old state).has_set_aside(name, label) or admits_running(old state, name, sent, label))
  }

  claim if result.next is :run(told) { not state.is_set_aside_spec(told.cartridge) }

  // Whatever its number, a report of water through a loaded cartridge leaves that one used or set
  // aside. The stored rules make both final, and give neither to a new order.
  claim if sent.report is some(report)
      and report.volume_ml != 0
      and report.cartridge is some(label)
      and (old state).is_loaded_with(name, label) {
    (state.is_used_spec(label) or state.is_set_aside_spec(label))
      and every key: OrderKey { added(old state, state, key)?.cartridge != label }
  }

  // It makes one order at most, which it can't confirm if it's sent again.
  claim every key: OrderKey {
    if (old state).are_orders_in_turn() and added(old state, state, key) is some(order) {
      key.0 == name
        and result.next is :run(told)
        and told.order == key.1
        and outcome_after(sent, key.1, order) is :unconfirmed
        and order.water == Conditions { tide: sent.tide, salinity: sent.salinity.value }
    }
  }

  listed = sent.remaining.labels.map(label => Text(label))
  var sampler = state.samplers.get(name) else panic("a sampler that signed in exists")
  var receipt: Receipt? = none
  if sent.report is some(report) {
    fate = fate_of(state, name, report, sampler.loaded, listed)
    if fate.changed_order is some(order) { state.orders.put((name, report.order), order) }
    if fate.set_aside is some(label) { sampler.set_aside.push_unique(label) }
    receipt = fate.receipt
  }

  sampler.note_check_in(listed, sent.report, now)
  state.samplers.put(name, sampler)

  water = Conditions { tide: sent.tide, salinity: sent.salinity.value }
  Answer { receipt, next: instruct(edit state, name, water, listed, sent.report?.order, now) }
}

// All that one report does.
data Fate {
  receipt: Receipt,
  changed_order: Order? = none,  // what to save under the report's number
  set_aside: Text? = none,       // a cartridge that water went through, with no order to record it
}

fn fate_of(state: State, name: Str, report: Report, loaded: [Text], listed: [Text]) -> Fate {
  order = state.orders.get((name, report.order)) else return Fate {
    receipt: :unknown_order,
    set_aside: run_without_order(state, report, loaded),
  }

  if not report.may_be_about(order.cartridge) {
    return Fate {
      receipt: :contradicts_record,
      set_aside: run_without_order(state, report, loaded),
    }
  }

  match order.outcome {
    // A cartridge is only given back if both the volume and the list say that it wasn't started.
    :unconfirmed if report.volume_ml == 0 and listed.has(order.cartridge) => Fate {
      receipt: :recorded,
      changed_order: Order { ..order, outcome: :skipped },
    }
    :unconfirmed => Fate {
      receipt: :recorded,
      changed_order: Order { ..order, outcome: :ran(report.volume_ml) },
    }
    :skipped if report.volume_ml == 0 => Fate { receipt: :already_recorded }
    :skipped => Fate { receipt: :contradicts_record, set_aside: order.cartridge }
    :ran(recorded) if report.volume_ml == recorded => Fate { receipt: :already_recorded }
    :ran(_) => Fate {
      receipt: :contradicts_record,
      changed_order: Order { ..order, reported_ml: report.volume_ml },
    }
  }
}

// For a report that fits no order, returns the cartridge that it has water through, if that's
// loaded and isn't yet on record as used.
fn run_without_order(state: State, report: Report, loaded: [Text]) -> Text? {
  named = Text(try report.cartridge)
  if report.volume_ml > 0 and loaded.has(named) and not state.is_used(named) { named } else { none }
}

// Whether the sampler could fill a gap, or is due to take its opening or closing blank.
spec fn has_work(state: State, name: Str, water: Conditions, now: Moment) -> Bool {
  sampler = state.samplers.row(name) else return false
  history = state.orders_of(name)
  can_go_on = state.has_two_free(sampler) and not sampler.is_closing_spec(history)
  if can_go_on and sampler.must_open(history) {
    true
  } else if can_go_on and not quarantine.has_standing_failure(history) {
    state.has_gap(sampler, water, now)
  } else {
    state.has_free_cartridge_spec(name) and orders.has_unchecked_sample(history)
  }
}

// Plans the sampler's next step, and saves any new order.
fn instruct(
  edit state: State,
  name: Str,
  water: Conditions,
  listed: [Text],
  reported: Int?,
  now: Moment,
) -> Instruction {
  claim identical(state.samplers, (old state).samplers)
  claim every key: OrderKey {
    match ((old state).orders.row(key), state.orders.row(key)) {
      (none, some(order)) => key.0 == name
        and order.outcome is :unconfirmed
        and state.is_taken_once_at_most_spec(order.cartridge)
        and not state.is_set_aside_spec(order.cartridge)
        and state.samplers.row(name) is some(own)
        and own.aboard.has(order.cartridge)
        and (order.purpose == :closing_blank or state.has_free_cartridge_spec(name))
      (was, is_now) => was == is_now
    }
  }

  claim if result is :run(told) {
    not state.is_set_aside_spec(told.cartridge)
      and (told.purpose.is_blank or water.is_known())
      and state.samplers.row(name) is some(own)
      and (own.aboard.has(told.cartridge) or listed.has(told.cartridge))
  }

  spec before = old state
  spec in_turn = before.are_orders_in_turn()
  claim if in_turn { state.are_orders_in_turn() }
  claim if in_turn and result is :run(told) {
    is_open_order(state, name, told)
      and (told.purpose.is_blank or state.orders.row((name, told.order))?.water == water)
  }

  // A new order is the one in the reply, and a new sample fills a gap in this sampler's study.
  claim every key: OrderKey {
    if in_turn
        and added(before, state, key) is some(order)
        and state.samplers.row(name) is some(own) {
      result is :run(told)
        and told.order == key.1
        and reported != key.1
        and (order.water, order.ordered_at) == (water, now)
        and (order.purpose.is_blank or before.has_gap(own, water, now))
    }
  }

  // A sampler that has to close starts no sample, and any new order is its closing blank.
  claim if in_turn
      and before.samplers.row(name) is some(own)
      and own.is_closing_spec(before.orders_of(name))
      and result is :run(told) {
    told.purpose == :closing_blank
      or (told.purpose.is_blank and before.orders.row((name, told.order)) is not none)
  }

  // Nor does one that's in quarantine, or that has run no full blank since it was cleaned.
  claim if in_turn and result is :run(told) and not told.purpose.is_blank {
    not state.is_quarantined(name) and state.is_apart_from_cleanings(name, told.order)
  }

  // A sampler that has work to do waits only to rest, or after a report that came too early.
  claim if in_turn and has_work(before, name, water, now) and result is :wait(idle) {
    idle.reason == :resting
      or (idle.reason == :report_too_early
        and reported is some(number)
        and state.orders.row((name, number)) is none)
  }

  sampler = state.samplers.get(name) else panic("a sampler that signed in exists")
  (design, history) = (state.design_of(sampler), state.history(name))
  situation = Situation {
    design,
    cells: state.cells(sampler.study, design, now),
    is_closing: sampler.is_closing(history),
    is_opening: sampler.is_due_opening_blank(history),
    history,
    free: state.free_cartridges(sampler),
    listed_not_set_aside: state.without_set_aside(listed),
    reported,
    water,
    now,
  }

  proof {
    if in_turn { state.history_shows_quarantine(name, situation.history) }
  }

  prove if in_turn and state.has_gap(sampler, water, now) { situation.lacks_sample_here() }

  latest = situation.history.size
  match planner.plan(situation) {
    :order(purpose, cartridge) => {
      order = Order { purpose, cartridge, volume_ml: design.volume_ml, water, ordered_at: now }
      state.orders.insert((name, latest + 1), order)
      run(latest + 1, order)
    }
    :resend => run(latest, situation.history[latest - 1])
    :confirm => :confirm(Confirm { order: latest })
    :wait(reason) => :wait(Wait { reason })
  }
}

fn run(number: Int, order: Order) -> Instruction {
  :run(Run {
    order: number,
    purpose: order.purpose,
    cartridge: order.cartridge,
    volume_ml: order.volume_ml,
  })
}
