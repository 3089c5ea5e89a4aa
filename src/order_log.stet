// The routes with which staff look at orders, and settle one that a sampler never confirmed.
import error
import json { Json }
import server/http { Request, Response, Staff }
import server/verbs { Verbs }
import ./design { Milliliters, Salinity, Tide }
import ./names { Name }
import ./orders { Cleanliness, Order, Purpose, Verdict }
import ./state { database, State }

pub fn add_routes(edit router: http.Router<Text>) {
  router.read("GET /samplers/:sampler/orders", list)
  router.read("GET /cartridges/:cartridge", show_by_cartridge)
  router.write("PUT /samplers/:sampler/orders/:number/volume", confirm_by_hand)
}

type Status = unconfirmed | skipped | clogged | full

data OrderView {
  sampler: Text,
  order: Int,
  purpose: Purpose,
  cartridge: Text,
  ordered_at: Moment,
  tide: Tide?,  // Only a blank can lack a reading.
  salinity: Salinity?,
  status: Status,
  filtered_ml: Int?,
  reported_ml: Int?,          // only if its sampler has contradicted `filtered_ml`
  cleanliness: Cleanliness?,  // only for a full sample
  verdict: Verdict?,
  accepted: Bool?,   // only if it's true
  struck: Bool?,     // only if it's true
  set_aside: Bool?,  // only if it's true, when the filter may have been used twice
}

OrderView is Json

fn status_of(order: Order) -> Status {
  match order.outcome {
    :unconfirmed => :unconfirmed
    :skipped => :skipped
    :ran(_) => if order.is_full() { :full } else { :clogged }
  }
}

fn view_of(state: State, sampler: Str, number: Int, order: Order, found: Cleanliness) -> OrderView {
  OrderView {
    sampler,
    order: number,
    purpose: order.purpose,
    cartridge: order.cartridge,
    ordered_at: order.ordered_at,
    tide: order.water.tide,
    salinity: order.water.salinity,
    status: status_of(order),
    filtered_ml: order.filtered_ml(),
    reported_ml: order.reported_ml,
    cleanliness: if order.is_full_sample() { found } else { none },
    verdict: order.verdict,
    accepted: if order.is_accepted { true } else { none },
    struck: if order.is_struck { true } else { none },
    set_aside: if state.is_set_aside(order.cartridge) { true } else { none },
  }
}

type PageSize = Int where 1 <= it <= 1_000
data Wanted is http.Query { from: Text = "", limit: PageSize = 100 }

data OrderPage is Json { orders: List<OrderView>, next: Text? }

fn list(_: Staff<Text>, request: Request, sampler: Name, wanted: Wanted) -> OrderPage {
  database.read(request, state => {
    if not state.samplers.has(sampler) { fail error.not_found() }
    found = orders.cleanliness(state.history(sampler))
    page = state.orders.all()
      .under(sampler)
      .page(wanted.from, wanted.limit, ((_, number), order) => {
        view_of(state, sampler, number, order, found[number - 1])
      })

    OrderPage { orders: page.items, next: page.next }
  })
}

fn show_by_cartridge(_: Staff<Text>, request: Request, cartridge: Name) -> OrderView {
  database.read(request, state => {
    ((sampler, number), order) = error.found(state.orders.find(it => it.cartridge, cartridge))
    view_of(state, sampler, number, order, orders.cleanliness(state.history(sampler))[number - 1])
  })
}

data Volume is Json { volume_ml: Milliliters }

// The cartridge is spent even at 0 ml, since only the sampler can say that it won't run the order.
fn confirm_by_hand(
  caller: Staff<Text>,
  request: Request,
  sampler: Name,
  number: Int,
  volume: Volume,
) -> Response {
  database.write(request, caller, (state, _) => {
    order = error.found(state.orders.get((sampler, number)))
    if order.outcome is not :unconfirmed {
      fail error.conflict("that order has been confirmed", code: "already_confirmed")
    }

    state.orders.put((sampler, number), Order { ..order, outcome: :ran(volume.volume_ml) })
    http.empty(204)
  })
}
