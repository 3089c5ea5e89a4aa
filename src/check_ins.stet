// A sampler's check-in: it confirms its last order, and is told what to do next.
import json { Json }
import server/http { Request, Response, SignedIn }
import server/rules
import server/verbs { Verbs }
import ./access
import ./design { Conditions, Milliliters, Salinity, Tide }
import ./names { Name }
import ./orders { Order, Purpose }
import ./planner { Situation }
import ./sampler { Labels }
import ./state { database, OrderKey, State }

pub fn add_routes(edit router: http.Router<Text>) {
  router.write("POST /samplers/:sampler/check-ins", check_in)
}

pub data Report { order: Int, volume_ml: Milliliters }

pub data CheckIn is Json {
  tide: Tide,
  salinity: Salinity,
  remaining: Labels,  // the cartridges that it hasn't touched
  report: Report? = none,
}

pub data Run { order: Int, purpose: Purpose, cartridge: Text, volume_ml: Int }
pub data Confirm { order: Int }
pub data Wait { reason: planner.Reason }
pub type Instruction = run(Run) | confirm(Confirm) | wait(Wait)
pub Instruction is Json { tag = :member("action") }

// A bad report doesn't fail the check-in. Nobody is there to mend it, and the sampler would never
// get to its closing blank.
pub type Receipt = recorded | already_recorded | contradicts_record | unknown_order

data Answer is Json { receipt: Receipt?, next: Instruction }

fn check_in(caller: SignedIn<Text>, request: Request, sampler: Name, sent: CheckIn) -> Response {
  access.require_sampler(caller, sampler)

  // A check-in is safe to repeat as it is, and a stored reply could order a cartridge that's spent.
  database.write(request, rules.caller(caller).ignore_idempotency_key(), (state, tx) => {
    aboard = sent.remaining.map(label => Text(label))
    note_aboard(edit state, sampler, aboard, tx.now)
    receipt = if sent.report is some(report) {
      some(record(edit state, sampler, report, aboard))
    } else {
      none
    }

    next = instruct(
      edit state,
      sampler,
      Conditions { tide: sent.tide, salinity: sent.salinity },
      aboard,
      sent.report?.order,
      tx.now,
    )
    http.json_of(200, Answer { receipt, next })
  })
}

fn note_aboard(edit state: State, name: Str, aboard: [Text], now: Moment) {
  var sampler = state.samplers.get(name) else panic("a sampler that signed in exists")
  listed = Set.of(aboard)
  sampler.aboard = sampler.loaded.filter(label => listed.has(label))
  sampler.checked_in_at = now
  state.samplers.put(name, sampler)
}

fn record(edit state: State, name: Str, report: Report, aboard: [Text]) -> Receipt {
  var order = state.orders.get((name, report.order)) else return :unknown_order
  if order.filtered_ml() is some(earlier) {
    return if earlier == report.volume_ml { :already_recorded } else { :contradicts_record }
  }

  // A cartridge is only given back if both the volume and the sampler's list say it's untouched.
  is_untouched = report.volume_ml == 0 and aboard.has(order.cartridge)
  order.outcome = if is_untouched { :skipped } else { :ran(report.volume_ml) }
  state.orders.put((name, report.order), order)
  :recorded
}

// Plans the sampler's next step, and saves any new order.
fn instruct(
  edit state: State,
  name: Str,
  water: Conditions,
  aboard: [Text],
  reported: Int?,
  now: Moment,
) -> Instruction {
  claim identical(state.samplers, (old state).samplers)
  claim every key: OrderKey {
    match ((old state).orders.row(key), state.orders.row(key)) {
      (none, some(order)) => key.0 == name
        and order.outcome is :unconfirmed
        and state.is_taken_once_at_most(order.cartridge)
        and (order.purpose.is_blank or state.keeps_cartridge(name))
      (was, is_now) => was == is_now
    }
  }

  claim state.samplers.row(name) is not none
  claim if (old state).are_orders_in_turn() { state.are_orders_in_turn() }

  sampler = state.samplers.get(name) else panic("a sampler that signed in exists")
  design = state.design_of(sampler)
  situation = Situation {
    design,
    cells: state.cells(sampler.study, design, now),
    history: state.history(name),
    ready: state.ready(sampler),
    aboard,
    reported,
    is_closing: sampler.is_closing,
    water,
    now,
  }

  latest = situation.history.size
  match planner.plan(situation) {
    :order(purpose, cartridge) => {
      order = Order { purpose, cartridge, volume_ml: design.volume_ml, water, ordered_at: now }
      state.orders.insert((name, latest + 1), order)
      run(latest + 1, order)
    }
    :resend => run(latest, situation.history[latest - 1])
    :confirm => :confirm(Confirm { order: latest })
    :wait(reason) => :wait(Wait { reason })
  }
}

fn run(number: Int, order: Order) -> Instruction {
  :run(Run {
    order: number,
    purpose: order.purpose,
    cartridge: order.cartridge,
    volume_ml: order.volume_ml,
  })
}
