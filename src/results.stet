// The routes for the laboratory's side: verdicts, acceptances, strikes, and what they leave of the
// study.
import error
import json { Json }
import server/http { Body, Request, Response, Staff }
import server/verbs { Verbs }
import ./access { Scientist }
import ./coverage { Tally }
import ./design { Target }
import ./names { Name }
import ./no_body { require_no_body }
import ./orders { Verdict }
import ./quarantine { UnreadBlank }
import ./state { database, OrderKey, State }

pub fn add_routes(edit router: http.Router<Text>) {
  router.write("PUT /cartridges/:cartridge/verdict", judge)
  router.write("PUT /cartridges/:cartridge/acceptance", accept)
  router.write("PUT /cartridges/:cartridge/strike", strike)
  router.write("DELETE /cartridges/:cartridge/strike", restore)
  router.read("GET /studies/:study/coverage", show_coverage)
  router.read("GET /studies/:study/unread-blanks", list_unread_blanks)
}

data Finding is Json { verdict: Verdict }

// A later verdict replaces an earlier one, so that a mistake can be put right.
fn judge(by: Scientist, request: Request, cartridge: Name, finding: Finding) -> Response {
  database.write(request, by.caller, (state, _) => {
    (key, order) = error.found(state.orders.find(it => it.cartridge, cartridge))
    if not order.purpose.is_blank {
      fail error.conflict("that cartridge isn't a blank", code: "not_a_blank")
    }

    if order.outcome is :unconfirmed {
      fail error.conflict("that blank hasn't been confirmed", code: "unconfirmed")
    }

    // Too little water can still show contamination, but it can't show that there's none.
    if finding.verdict == :clean and not order.is_full() {
      fail error.conflict("a blank that clogged can't be called clean", code: "blank_clogged")
    }

    state.orders.put(key, orders.Order { ..order, verdict: finding.verdict })
    http.empty(204)
  })
}

fn accept(by: Scientist, request: Request, cartridge: Name, body: Body) -> Response {
  require_no_body(body)
  database.write(request, by.caller, (state, _) => {
    accept_sample(edit state, cartridge)
    http.empty(204)
  })
}

// What the claims mean by a short sample: a sample or repeat that clogged after filtering at least
// 1 ml.
spec fn came_up_short(order: orders.Order) -> Bool {
  order.purpose is :sample | :repeat and order.outcome is :ran(ml) and 1 <= ml < order.volume_ml
}

spec fn is_acceptable(state: State, key: OrderKey) -> Bool {
  order = state.orders.row(key) else return false
  order.is_accepted
    or (came_up_short(order)
      and state.is_apart_from_cleanings(key.0, key.1)
      and state.is_blank_provided_for(key.0, key.1))
}

// A clog called for no blank, so its sampler may have been cleaned or emptied without one.
fn accept_sample(edit state: State, cartridge: Str) {
  spec before = old state
  claim if before.is_valid() {
    succeeds == any key: OrderKey {
      before.has_taken(key, cartridge) and is_acceptable(before, key)
    }
  }

  // It marks that cartridge's order, and changes nothing else of any order.
  claim every key: OrderKey {
    if succeeds and before.is_valid() {
      state.orders.row(key) == match before.orders.row(key) {
        some(was) if before.has_taken(key, cartridge) => orders.Order { ..was, is_accepted: true }
        was => was
      }
    }
  }

  ((name, number), order) = state.orders.find(it => it.cartridge, cartridge)
    else fail error.not_found("that cartridge has no order")
  if order.is_accepted { return }
  if not order.is_short_sample() {
    fail error.conflict(
      "that cartridge isn't a sample that clogged after at least 1 ml",
      code: "not_a_short_sample",
    )
  }

  if not state.is_clear_of_cleanings(name, number) {
    fail error.conflict(
      "the sampler was cleaned before a full blank could check that sample",
      code: "cleaned_before_blank",
    )
  }

  prove if before.is_valid() { before.has_taken((name, number), cartridge) }
  was_stranded = state.lacks_closing_cartridge(name)
  state.orders.put((name, number), orders.Order { ..order, is_accepted: true })
  proof {
    if before.is_valid() { state.acceptance_shows_debt(before, name, number) }
  }

  if not was_stranded and state.lacks_closing_cartridge(name) {
    fail error.conflict(
      "reload the sampler first, since it has no cartridge for that sample's blank",
      code: "blank_owed",
    )
  }
}

fn strike(by: Scientist, request: Request, cartridge: Name, body: Body) -> Response {
  require_no_body(body)
  set_struck(by, request, cartridge, is_struck: true)
}

fn restore(by: Scientist, request: Request, cartridge: Name, body: Body) -> Response {
  require_no_body(body)
  set_struck(by, request, cartridge, is_struck: false)
}

fn set_struck(by: Scientist, request: Request, cartridge: Name, is_struck: Bool) -> Response {
  database.write(request, by.caller, (state, _) => {
    (key, order) = error.found(state.orders.find(it => it.cartridge, cartridge))
    if not order.is_full_sample() {
      fail error.conflict("that cartridge isn't a full sample", code: "not_a_full_sample")
    }

    state.orders.put(key, orders.Order { ..order, is_struck })
    http.empty(204)
  })
}

data CellView { target: Target, shortfall: Int, samples: Tally }
data CoverageView is Json { is_covered: Bool, uncovered: List<CellView>, covered: List<CellView> }

fn show_coverage(_: Staff<Text>, request: Request, study: Name) -> CoverageView {
  now = Clock.now()
  database.read(request, state => {
    cells = state.cells(study, error.found(state.studies.get(study)), now)
    views = cells.map(cell => CellView {
      target: cell.target,
      shortfall: cell.shortfall(),
      samples: cell.tally,
    })

    CoverageView {
      is_covered: coverage.is_covered(cells),
      uncovered: views.filter(view => view.shortfall > 0),
      covered: views.filter(view => view.shortfall == 0),
    }
  })
}

data UnreadBlanks is Json { blanks: List<UnreadBlank> }

// Those that the laboratory should read first come first. The sort is stable, so ties stay in order
// of sampler and number.
fn list_unread_blanks(_: Staff<Text>, request: Request, study: Name) -> UnreadBlanks {
  database.read(request, state => {
    if not state.studies.has(study) { fail error.not_found() }
    var blanks = state.sampler_names(study)
      .flat_map(name => quarantine.unread_blanks(name, state.history(name)))
    blanks.sort_by(blank => not blank.would_release)
    UnreadBlanks { blanks }
  })
}
