import ./design { SampleCount, Target }
import ./histories { fresh_ebb, history_of }

// A sampler in fresh water on the ebb, an hour after its orders, with three cartridges to spare.
fn after(letters: Str, needed: SampleCount = 9) -> Situation {
  fresh = Target { tide: :ebb, salinity_from: 0, salinity_below: 5, needed }
  salty = Target { tide: :ebb, salinity_from: 5, salinity_below: 35, needed }
  (history, now) = (history_of(letters), Moment.epoch() + 1h)
  Situation {
    design: Design { targets: [fresh, salty], volume_ml: 1000, samples_per_blank: 3 },
    cells: coverage.cells([fresh, salty], [history], now),
    history,
    free: ["a", "b", "c"],
    listed_not_set_aside: ["used", "a", "b", "c"],
    is_closing: false,
    is_opening: false,
    water: fresh_ebb,
    now,
  }
}

fn soon_after(letters: Str) -> Situation {
  Situation { ..after(letters), now: Moment.epoch() + 59m }
}

const salty_ebb = Conditions { tide: :ebb, salinity: 5 }

test "a sample is ordered only in a gap" {
  expect plan(after("")) == :order(:sample, "a")
  expect plan(after("s", needed: 1)) == :wait(:no_gap)
  expect plan(after("sfc", needed: 1)) == :order(:sample, "a")
  expect plan(Situation { ..after(""), water: Conditions { tide: :low, salinity: 2 } })
    == :wait(:no_gap)
}

test "a sampler rests after a run, but not after an order that it skipped" {
  expect plan(soon_after("s")) == :wait(:resting)
  expect plan(after("s")) == :order(:sample, "a")
  expect plan(soon_after("-")) == :order(:sample, "a")
}

test "an order that's more than a minute ahead of the clock was made long ago" {
  (near, far) = (Moment.epoch() - 1m, Moment.epoch() - 1m - 1ms)
  for (letters, if_near, if_far) in [
    ("s", Plan.wait(:resting), Plan.order(:sample, "a")),
    ("-----", :wait(:resting), :order(:sample, "a")),
    ("ssskkk", :wait(:resting), :order(:blank, "a")),
    ("sss_____", :wait(:resting), :order(:blank, "a")),
    ("?", :resend, :confirm),
    ("s!", :resend, :resend),
  ] {
    expect plan(Situation { ..after(letters), now: near }) == if_near
    expect plan(Situation { ..after(letters), now: far }) == if_far
  }
}

test "five skipped orders in a row put off a sample for an hour, but not a blank" {
  expect plan(soon_after("----")) == :order(:sample, "a")
  expect plan(soon_after("----x----")) == :order(:repeat, "a")
  expect plan(soon_after(each("-----", "------", "x-----"))) == :wait(:resting)
  expect plan(after("-----")) == :order(:sample, "a")
  expect plan(Situation { ..soon_after("s-----"), is_closing: true }) == :order(:closing_blank, "a")
}

test "a clog is repeated at once, twice at most, while the conditions last" {
  expect plan(soon_after(each("x", "xr", "xr-", "xrrsx"))) == :order(:repeat, "a")
  expect plan(soon_after("xrr")) == :wait(:resting)
  expect plan(after("xrr")) == :order(:sample, "a")
  expect plan(Situation { ..soon_after("x"), water: salty_ebb }) == :wait(:resting)
}

test "a blank follows every third full sample, without a rest" {
  expect plan(soon_after(each("sss", "sbsxss"))) == :order(:blank, "a")
  expect plan(after(each("ss", "sssbss", "sx-sxrr"))) == :order(:sample, "a")
}

test "an accepted sample isn't repeated, ends a run of clogs and calls for blanks" {
  expect plan(soon_after(each("a", "xa", "a-"))) == :wait(:resting)
  expect plan(after("a")) == :order(:sample, "a")
  expect plan(soon_after("arr")) == :order(:repeat, "a")
  expect plan(soon_after("sas")) == :order(:blank, "a")
  expect plan(after("fa")) == :order(:closing_blank, "a")
  expect plan(Situation { ..after("a"), free: ["c"] }) == :order(:closing_blank, "c")
  expect plan(Situation { ..after("ab"), is_closing: true }) == :wait(:closed)
}

test "a clogged blank is repeated, with a rest if it keeps clogging" {
  expect plan(soon_after("ssskk")) == :order(:blank, "a")
  expect plan(soon_after("ssskkk")) == :wait(:resting)
  expect plan(after("ssskkk")) == :order(:blank, "a")
}

test "a closing blank that clogged is repeated first after a reload" {
  expect plan(after("sk")) == :order(:blank, "a")
}

test "a blank follows the sample that completes the study" {
  done = after("s", needed: 1)
  expect plan(Situation { ..done, cells: done.cells[..1] }) == :order(:blank, "a")
}

test "the last cartridge goes only to the closing blank" {
  expect plan(Situation { ..after("s"), free: ["c"] }) == :order(:closing_blank, "c")
  expect plan(Situation { ..after(each("", "x", "sb")), free: ["c"] })
    == :wait(:last_cartridge_kept)
  expect plan(Situation { ..after("s"), free: [] }) == :wait(:empty)
}

test "a closing sampler takes its blank, and then nothing" {
  expect plan(Situation { ..after("s"), is_closing: true }) == :order(:closing_blank, "a")
  expect plan(Situation { ..after(each("", "sb")), is_closing: true }) == :wait(:closed)
}

test "a sampler in quarantine takes any blank that it owes, and then nothing" {
  expect plan(soon_after(each("fs", "fsk", "fsss"))) == :order(:closing_blank, "a")
  expect plan(soon_after("fskkk")) == :wait(:resting)
  expect plan(after(each("sf", "fsb"), needed: each(0, 1))) == :wait(:quarantined)
  expect plan(soon_after(each("f", "fx", "fxrr", "f-----"))) == :wait(:quarantined)
  expect plan(Situation { ..after("f"), water: Conditions { ..fresh_ebb, tide: none } })
    == :wait(:quarantined)
  expect plan(after("f?")) == :confirm
  expect plan(after("fs!")) == :resend
}

test "quarantine doesn't hide the other reasons to wait" {
  expect plan(Situation { ..after("f"), reported: 2 }) == :wait(:report_too_early)
  expect plan(Situation { ..after("f"), free: [] }) == :wait(:empty)
  expect plan(Situation { ..after("f"), is_closing: true }) == :wait(:closed)
  expect plan(Situation { ..after("f"), free: ["c"] }) == :wait(:last_cartridge_kept)
}

fn cleaned_after(letters: Str) -> Situation {
  Situation { ..soon_after(letters), is_opening: true }
}

test "a cleaned sampler takes an opening blank at once, in any water or study" {
  expect plan(cleaned_after(each("", "sb", "sf", "xrr", "-----"))) == :order(:opening_blank, "a")
  expect plan(Situation { ..cleaned_after("sb"), water: Conditions { tide: none, salinity: none } })
    == :order(:opening_blank, "a")
  expect plan(Situation { ..after("sb", needed: 0), is_opening: true })
    == :order(:opening_blank, "a")
}

test "an opening blank needs two cartridges, and a sampler that isn't closed" {
  cleaned = cleaned_after(each("sb", "sf"))
  expect plan(Situation { ..cleaned, free: [] }) == :wait(:empty)
  expect plan(Situation { ..cleaned, free: ["c"] }) == :wait(:last_cartridge_kept)
  expect plan(Situation { ..cleaned, is_closing: true }) == :wait(:closed)
}

test "an opening blank that keeps clogging or being given back rests, as any blank does" {
  expect plan(cleaned_after(each("fk", "fkk", "f____"))) == :order(:opening_blank, "a")
  letters = each("fkkk", "f_____")
  expect plan(cleaned_after(letters)) == :wait(:resting)
  expect plan(Situation { ..after(letters), is_opening: true }) == :order(:opening_blank, "a")
}

test "an unconfirmed order is sent again only while it's still wanted" {
  open = after("?", needed: 1)
  expect plan(open) == :resend
  expect plan(Situation { ..open, water: salty_ebb }) == :confirm
  expect plan(Situation { ..open, water: Conditions { ..fresh_ebb, salinity: 2.001 } }) == :confirm
  expect plan(Situation { ..open, listed_not_set_aside: ["a", "b", "c"] }) == :confirm
  expect plan(Situation { ..open, free: [] }) == :confirm
  expect plan(Situation { ..open, is_closing: true }) == :confirm
  expect plan(Situation { ..open, now: Moment.epoch() + 12h }) == :confirm
  expect plan(after("s?", needed: 1)) == :confirm
  expect plan(Situation { ..after("s!"), free: [], is_closing: true, water: salty_ebb }) == :resend
}

test "unknown water changes nothing but the reason not to sample" {
  water = each(Conditions { ..fresh_ebb, tide: none }, Conditions { ..fresh_ebb, salinity: none })
  expect plan(Situation { ..soon_after(each("", "s", "x")), water }) == :wait(:no_reading)
  expect plan(Situation { ..after(each("sss", "sk")), water }) == :order(:blank, "a")
  expect plan(Situation { ..after("s"), water, free: ["c"] }) == :order(:closing_blank, "c")
  expect plan(Situation { ..after(""), water, free: ["c"] }) == :wait(:last_cartridge_kept)
  expect plan(Situation { ..after(""), water, is_closing: true }) == :wait(:closed)
  expect plan(Situation { ..after("?"), water }) == :confirm
  expect plan(Situation { ..after("s!"), water }) == :resend
}

test "only a report of the very next order puts that order off" {
  expect plan(Situation { ..after("s"), reported: 2 }) == :wait(:report_too_early)
  expect plan(Situation { ..after("s"), reported: each(-1, 0, 1, 3) }) == :order(:sample, "a")
  expect plan(Situation { ..after("?"), reported: 2 }) == :resend
}
