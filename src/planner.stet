// Decides what a sampler should do next. Nothing here reads or saves anything.
import json { Json }
import ./coverage { Cell }
import ./design { Conditions, Design }
import ./orders { Order, Purpose }
import ./quarantine

// All that a decision depends on.
pub data Situation {
  design: Design,
  cells: List<Cell>,      // the whole study's coverage
  history: List<Order>,   // this sampler's
  free: List<Text>,       // the cartridges that its next order may take
  reported: Int? = none,  // the number of the order that this check-in reports
  is_closing: Bool,       // whether it's closed, or still owes the blank from a close
  is_opening: Bool,       // whether it has run no full blank since it was cleaned
  // An unconfirmed order is only sent again if its cartridge is one of these.
  listed_not_set_aside: List<Text>,
  water: Conditions,
  now: Moment,
}

pub type Reason =
  | empty
  | closed
  | last_cartridge_kept
  | quarantined
  | no_gap
  | no_reading
  | resting
  | report_too_early

pub Reason is Json

pub type Plan =
  | order(Purpose, Text)
  | resend   // The unconfirmed order still stands.
  | confirm  // It mustn't be started now, and the sampler has to say what became of it.
  | wait(Reason)

spec fn Situation.awaits_report(self) -> Bool { @history.last()?.outcome == :unconfirmed }

spec fn Situation.reports_next_order(self) -> Bool {
  @reported is some(number) and number == @history.size + 1
}

spec fn Situation.has_two_free(self) -> Bool {
  any other in @free { other != @free[0] }
}

pub spec fn Situation.lacks_sample_here(self) -> Bool {
  any cell in @cells {
    design.is_in_band(cell.target, @water)
      and cell.tally.counted + cell.tally.on_order < cell.target.needed
  }
}

// The order is among those on order, so with it the target may be exactly full.
spec fn Situation.still_needs(self, open: Order) -> Bool {
  open.water == @water and orders.has_time_left(open, 12h, @now) and any cell in @cells {
    design.is_in_band(cell.target, @water)
      and cell.tally.counted + cell.tally.on_order <= cell.target.needed
  }
}

spec fn Situation.last_ran_a_clogged_blank(self) -> Bool {
  any at in 0..@history.size {
    @history[at].purpose.is_blank
      and @history[at].has_clogged()
      and every later in at + 1..@history.size { @history[later].outcome is not :ran(_) }
  }
}

// Its last five orders spent no cartridge, and the hour from the latest of them is still running.
spec fn Situation.is_churning(self) -> Bool {
  @history.size >= 5
    and (every at in @history.size - 5..@history.size { @history[at].outcome is :skipped })
    and orders.has_time_left(@history[@history.size - 1], 1h, @now)
}

// The last order that ran was a blank that clogged, or it keeps giving a blank back.
spec fn Situation.last_blank_went_wrong(self) -> Bool {
  @last_ran_a_clogged_blank() or (@is_churning() and @history.last()?.purpose.is_blank == true)
}

pub fn plan(situation: Situation) -> Plan {
  // Nothing new is ordered until the last order is confirmed.
  claim (result is :resend | :confirm) == situation.awaits_report()
  claim if result is :order(_, cartridge) { situation.free.has(cartridge) }

  // No order gets the number in this check-in's report, or sending that again would confirm it.
  claim if result is :order(_, _) { not situation.reports_next_order() }

  claim if result == :wait(:report_too_early) { situation.reports_next_order() }

  // The last cartridge is kept for the closing blank, even from a sample that was ordered earlier.
  claim if result is :order(purpose, cartridge) and purpose != :closing_blank {
    any other in situation.free { other != cartridge }
  }

  claim if result is :resend and situation.history.last()?.purpose.is_blank == false {
    situation.free.size >= 1
  }

  // A sample is ordered only in a gap.
  claim if result is :order(purpose, _) and not purpose.is_blank {
    situation.lacks_sample_here() and not situation.is_closing and not situation.is_opening
  }

  // In quarantine it starts no sample, and any blank that it owes is a closing blank.
  spec is_in_quarantine = quarantine.has_standing_failure(situation.history)
  claim if is_in_quarantine and result is :order(purpose, _) {
    purpose
      == if orders.has_unchecked_sample(situation.history) {
        :closing_blank
      } else {
        :opening_blank
      }
  }

  claim if (is_in_quarantine or situation.is_opening) and result is :resend {
    situation.history.last()?.purpose.is_blank == true
  }

  claim if result == :wait(:quarantined) { is_in_quarantine }

  // An opening blank is ordered just when it's due, with no rest but those of any other blank.
  spec can_open = situation.is_opening
    and not situation.is_closing
    and situation.has_two_free()
    and not orders.has_unchecked_sample(situation.history)
  claim if result is :order(:opening_blank, _) { situation.is_opening and not situation.is_closing }
  claim if can_open and not situation.awaits_report() and not situation.reports_next_order() {
    result is :order(:opening_blank, _)
      or (result == :wait(:resting) and situation.last_blank_went_wrong())
  }

  // A sample is sent again only in the water that it was ordered for, while its target needs it.
  claim if result is :resend and situation.history.last() is some(open) {
    situation.listed_not_set_aside.has(open.cartridge)
      and (open.purpose.is_blank or (situation.still_needs(open) and not situation.is_closing))
  }

  // Cartridges don't limit the orders that are given back, so time has to. Past five in a row, an
  // hour can add one sample and one blank.
  claim if result is :order(purpose, _) and situation.is_churning() {
    purpose.is_blank and situation.history.last()?.purpose.is_blank == false
  }

  // Only a rest or a quarantine keeps a sampler idle in a gap.
  claim if situation.lacks_sample_here()
      and situation.has_two_free()
      and not situation.reports_next_order()
      and not situation.is_closing {
    if result is :wait(reason) { reason is :resting | :quarantined }
  }

  // Every rest ends soon, so the exceptions for it can't hide a sampler that idles for good.
  claim if result == :wait(:resting) {
    situation.is_churning() or any order in situation.history {
      order.outcome is :ran(_)
        and orders.has_time_left(order, 1m * situation.design.rest_minutes, situation.now)
    }
  }

  // The closing blank does get ordered. Only the rest after a blank that clogged, or that a jammed
  // sampler gave back, can put it off.
  claim if orders.has_unchecked_sample(situation.history)
      and not situation.awaits_report()
      and not situation.reports_next_order()
      and situation.free.size >= 1
      and (situation.is_closing or is_in_quarantine or not situation.has_two_free()) {
    result is :order(:closing_blank, _)
      or (result == :wait(:resting) and situation.last_blank_went_wrong())
  }

  if orders.unconfirmed(situation.history) is some(open) {
    return if situation.still_wants(open) { :resend } else { :confirm }
  }

  if situation.reported == situation.history.size + 1 { return :wait(:report_too_early) }

  cartridge = situation.free.first() else return :wait(:empty)
  is_last = situation.free.all(other => other == cartridge)
  is_quarantined = quarantine.applies(situation.history)
  is_ending = is_last or situation.is_closing or is_quarantined
  if situation.is_blank_due(is_ending) {
    return situation.order_blank(if is_ending { :closing_blank } else { :blank }, cartridge)
  }

  if situation.is_closing { return :wait(:closed) }
  if is_last { return :wait(:last_cartridge_kept) }
  if situation.is_opening { return situation.order_blank(:opening_blank, cartridge) }
  if is_quarantined { return :wait(:quarantined) }
  if not situation.water.is_known() { return :wait(:no_reading) }
  if not situation.is_in_gap() { return :wait(:no_gap) }
  if situation.jammed_on() is not none { return :wait(:resting) }
  if situation.is_repeat_due() { return :order(:repeat, cartridge) }
  if situation.is_resting() { return :wait(:resting) }
  :order(:sample, cartridge)
}

// A blank needs no rest, unless blanks keep clogging or being given back.
fn Situation.order_blank(self, purpose: Purpose, cartridge: Text) -> Plan {
  if @blanks_keep_clogging() { return :wait(:resting) }
  if @jammed_on() is some(given_back) and given_back.is_blank { return :wait(:resting) }
  :order(purpose, cartridge)
}

// The reply that carried this order may have been lost, and much may have changed since.
fn Situation.still_wants(self, open: Order) -> Bool {
  if not @listed_not_set_aside.has(open.cartridge) { return false }
  if open.purpose.is_blank { return true }

  not @free.is_empty()
    and not @is_closing
    and not @is_opening
    and not quarantine.applies(@history)
    and coverage.holds_place(open, @now)
    // The same target isn't enough, since a later design may split it.
    and open.water == @water
    and @cells.any(cell => {
      cell.target.includes(@water)
        // The tally has this order among those on order.
        and cell.tally.counted + cell.tally.on_order <= cell.target.needed
    })
}

// A blank is taken at the study's interval, whenever no more samples are going to follow, and in
// place of one that clogged.
fn Situation.is_blank_due(self, is_ending: Bool) -> Bool {
  unchecked = orders.samples_since_blank(@history)
  is_done_sampling = is_ending or coverage.is_covered(@cells)
  unchecked >= @design.samples_per_blank
    or (unchecked > 0 and (is_done_sampling or @has_blank_clogged()))
}

fn Situation.is_in_gap(self) -> Bool {
  @cells.any(cell => cell.target.includes(@water) and cell.has_gap())
}

fn Situation.latest_run(self) -> read Order? {
  @history.last_where(order => order.outcome is :ran(_))
}

fn Situation.is_resting(self) -> Bool {
  @latest_run() is some(latest) and latest.was_made_within(1m * @design.rest_minutes, @now)
}

// Muddy water or a broken pump could otherwise use up every cartridge within minutes.
fn Situation.may_repeat(self) -> Bool {
  1 <= orders.clogs_in_a_row(@history) <= @design.max_repeats
}

fn Situation.is_repeat_due(self) -> Bool {
  latest = @latest_run() else return false
  not latest.purpose.is_blank
    and @may_repeat()
    and @cells.any(cell => cell.target.includes(latest.water) and cell.target.includes(@water))
}

fn Situation.has_blank_clogged(self) -> Bool {
  @latest_run() is some(latest) and latest.purpose.is_blank and latest.has_clogged()
}

fn Situation.blanks_keep_clogging(self) -> Bool {
  @has_blank_clogged() and not @may_repeat() and @is_resting()
}

// Lost replies can cause a few skipped orders in a row. After this many, the sampler has jammed.
const max_skips = 5
const rest_after_jam = 1h

// Returns the purpose of the order that a jammed sampler gave back, until it's time to try again.
fn Situation.jammed_on(self) -> Purpose? {
  latest = try @history.last()
  is_jammed = @history.size >= max_skips
    and @history.last_items(max_skips).all(order => order.outcome is :skipped)
  if is_jammed and latest.was_made_within(rest_after_jam, @now) { latest.purpose } else { none }
}
