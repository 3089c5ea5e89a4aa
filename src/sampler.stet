// One sampler, as the service knows it.
import server/store
import ./design { Milliliters }
import ./names { Name }
import ./orders { Order }

pub type Capacity = Int where 2 <= it <= 1_000  // A sampler needs room for a sample and a blank.

pub type Labels = List<Name>
  where it.size <= 1_000 and Set.of(it).size == it.size, "must be at most 1,000 different labels"

pub data Report { order: Int, volume_ml: Milliliters, cartridge: Name? = none }

// An order's number may be given out again after a restore from backup, so it isn't enough.
pub fn Report.may_be_about(self, label: Str) -> Bool {
  named = @cartridge else return true
  named == label
}

pub data Cleaning {
  after_order: Int,  // how many orders the sampler had
  cleaned_at: Moment,
  by: Text,
}

pub data Sampler {
  study: Text,
  capacity: Capacity,
  key_hash: Text?,          // none once the sampler is retired
  loaded: List<Text> = [],  // its unused cartridges at the latest reload
  aboard: List<Text> = [],  // those that it has since said are still there and not started
  is_closed: Bool = false,  // whether it takes no more samples until its next reload
  reopened_after: Int = 0,  // how many orders it had when a reload last reopened it
  checked_in_at: Moment? = none,
  cleanings: List<Cleaning> = [],  // oldest first
  // Cartridges that it reported water through, after giving them back or with no order for them.
  // They may be in any sampler's `aboard`, so go by `State.is_set_aside`.
  set_aside: List<Text> = [],
  // The rest of its latest check-in. The stored rules can't see a request, so they look here.
  strays: List<Text> = [],  // cartridges that it listed, but that don't count as aboard
  report: Report? = none,
}

// Saved rows have these two fields under their first names, so those have to stay.
pub Sampler is store.Row {
  is_closed as "is_closing"
  set_aside as "touched"
}

// It's closed, or it owes a blank and has had no order for a sample since it was reopened.
pub spec fn Sampler.is_closing_spec(self, history: [Order]) -> Bool {
  @is_closed
    or ((orders.has_unchecked_sample(history) or orders.has_open_sample(history))
      and every at in 0..history.size { at < @reopened_after or history[at].purpose.is_blank })
}

// Whether it may start no sample. A reload reopens it, but a blank that it owed still comes first.
pub fn Sampler.is_closing(self, history: [Order]) -> Bool {
  claim result == @is_closing_spec(history)

  if @is_closed { return true }
  latest_sample = history.find_last_where(order => not order.purpose.is_blank) else return false
  latest_sample < @reopened_after and orders.owes_blank(history)
}

// It has had a cleaning that no full blank has followed.
pub spec fn Sampler.must_open(self, history: [Order]) -> Bool {
  any cleaning in @cleanings {
    every at in 0..history.size { at < cleaning.after_order or not history[at].is_full_blank() }
  }
}

pub fn Sampler.is_due_opening_blank(self, history: [Order]) -> Bool {
  claim result == @must_open(history)

  if @cleanings.is_empty() { return false }
  latest_blank = history.find_last_where(order => order.is_full_blank()) else return true
  @cleanings.any(cleaning => latest_blank < cleaning.after_order)
}

pub fn Sampler.note_check_in(edit self, listed: [Text], report: Report?, now: Moment) {
  claim identical(self, Sampler {
    ..old self,
    aboard: @aboard,
    strays: @strays,
    report,
    checked_in_at: now,
  })

  claim every label: Text {
    @aboard.has(label) == (listed.has(label) and @loaded.has(label))
      and @strays.has(label) == (listed.has(label) and not @aboard.has(label))
  }

  offered = Set.of(listed)
  @aboard = @loaded.filter(label => offered.has(label))
  aboard_set = Set.of(@aboard)
  @strays = listed.filter(label => not aboard_set.has(label))
  @report = report
  @checked_in_at = now
}

// Whether it reported no volume for this order, and still listed the order's cartridge.
pub fn Sampler.has_given_back(self, number: Int, cartridge: Text) -> Bool {
  @report is some(report)
    and (report.order, report.volume_ml) == (number, 0)
    and report.may_be_about(cartridge)
    and (@aboard.has(cartridge) or @strays.has(cartridge))
}
