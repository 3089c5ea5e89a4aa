import ./histories { history_of }

test "only a later clean blank ends a quarantine" {
  expect applies(history_of(each("f", "scsf", "fb", "fk!", "fcf", "ffs")))
  expect not applies(history_of(each("", "sb", "fc", "ffbcb", "cfcs")))
}
