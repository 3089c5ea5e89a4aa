// Lemmas for the claims in state.stet.
part of state

proof fn State.rows_are_history(self, sampler: Str, rows: [(OrderKey, Order)]) {
  require @are_orders_in_turn()
  require every i in 0..rows.size {
    rows[i].0.0 == sampler and @orders.row((sampler, rows[i].0.1)) == rows[i].1
  }

  require every j in 0..rows.size {
    every i in 0..j { rows[i].0.1 < rows[j].0.1 }
  }

  require every number: Int {
    if @orders.row((sampler, number)) is not none {
      any row in rows { row.0.1 == number }
    }
  }

  claim @is_history(sampler, rows.map(row => row.1))

  spec numbers = rows.map(row => row.0.1)
  numbers_count_up(numbers, numbers.size)
}

proof fn numbers_count_up(numbers: [Int], end: Int) {
  require end <= numbers.size
  require every j in 0..numbers.size {
    every i in 0..j { numbers[i] < numbers[j] }
  }

  require every number in numbers { number == 1 or (number > 1 and numbers.has(number - 1)) }
  claim every i in 0..end { numbers[i] == i + 1 }
  decreases end

  if end > 0 { numbers_count_up(numbers, end - 1) }
}
