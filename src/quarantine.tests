import ./histories { history_of }
import ./sampler { Cleaning }

test "only a later clean blank ends a quarantine" {
  expect applies(history_of(each("f", "scsf", "fb", "fk!", "fcf", "ffs")))
  expect not applies(history_of(each("", "sb", "fc", "ffbcb", "cfcs")))
}

fn stage_of(letters: Str, cleaned_after: [Int]) -> Stage? {
  cleanings = cleaned_after.map(after_order => Cleaning {
    after_order,
    cleaned_at: Moment.epoch(),
    by: "tom",
  })

  stage(Sampler { study: "eels", capacity: 4, key_hash: none, cleanings }, history_of(letters))
}

test "a quarantine needs a cleaning after its last failed blank, then a blank, then a verdict" {
  expect stage_of(each("sf", "sfb"), []) == :needs_cleaning
  expect stage_of("bf", [1]) == :needs_cleaning and stage_of("ff", [0, 1]) == :needs_cleaning
  expect stage_of(each("sf", "sfk", "sf_!"), [2]) == :needs_blank
  expect stage_of("fb", [1, 2]) == :needs_blank
  expect stage_of(each("sfb", "sfkb"), [2]) == :needs_verdict
  expect stage_of(each("sb", "sfc"), [2]) is none
}
