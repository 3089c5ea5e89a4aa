import ./design { Conditions }
import ./histories { history_of, order_of }

const fresh = Target { tide: :ebb, salinity_from: 0, salinity_below: 5, needed: 2 }
const salty = Target { tide: :ebb, salinity_from: 5, salinity_below: 35, needed: 1 }

fn fresh_cell(letters: [Str], elapsed: Duration = 0s) -> Cell {
  cells([fresh], letters.map(history_of), Moment.epoch() + elapsed)[0]
}

test "only full samples that no failed blank reaches are counted" {
  expect fresh_cell(["scsxf-sk?"]).tally
    == Tally { counted: 2, verified: 1, contaminated: 1, clogged: 1, on_order: 1 }
}

test "an accepted sample is tallied as a full one, and not as a clog" {
  expect fresh_cell(["acafxa"]).tally
    == Tally { counted: 2, verified: 1, contaminated: 1, clogged: 1 }
}

test "one sampler's failed blank leaves another's samples alone" {
  expect fresh_cell(["ss", "sf", "s"]).tally == Tally { counted: 3, contaminated: 1 }
}

test "a sample counts under the conditions that it was taken in" {
  history: List<Order> = [
    order_of('s', water: Conditions { tide: :ebb, salinity: 5 }),
    order_of('s', water: Conditions { tide: :flood, salinity: 2 }),
  ]

  all = cells([fresh, salty], [history], Moment.epoch())
  expect all.map(cell => cell.shortfall()) == [2, 0]
  expect not is_covered(all) and is_covered(all[1..])
}

test "an unconfirmed sample holds its place for twelve hours, but covers nothing" {
  expect not fresh_cell(["s?"], 12h - 1ms).has_gap()
  expect fresh_cell(["s?"], 12h).has_gap()
  expect fresh_cell(["s?"]).shortfall() == 1
  expect fresh_cell(["s!"]).has_gap()
}

expect fresh_cell(["sss"]).shortfall() == 0
