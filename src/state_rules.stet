// The rules that every change to the stored data has to pass, grouped by what they're about. Each
// group gives the numbers of the rules in NOTES.md that it guards. Those that aren't about stored
// rows alone are claims elsewhere: rule 4 in coverage.stet, 5 and 8 in check_ins.stet, and 11 in
// planner.stet.
//
// Every rule here is checked on every change. They differ in how much is proved as well:
// - `keeps_rule`, with its `proved require`, is proved of every route, whatever rows are stored.
// - `guard_rule` with a `proved require` is proved too, but only if the stored rows are valid.
//   Routes keep those three rules by reading a sampler's orders as a list, which is only right if
//   they're numbered in turn, and `keeps_rule` can't assume that.
// - `guard_rule` alone isn't proved. It's only used in `check_authors`.
part of state

pub State is saved_state.Stored {
  // A key may be revoked while a request that used it waits for its turn.
  fn check_caller(self, user: saved_state.AppUser, _now: Moment) {
    hash = user.key_hash else return
    if @sampler_with_key(hash) is none { fail error.new(401, code: "key_revoked") }
  }

  fn rules(before: State, after: State, edit tx: Tx) {
    // A new table won't compile until it's listed here.
    State { studies: _, samplers: _, orders: _ } = after

    check_cartridges(before, after, edit tx)
    check_last_cartridge(before, after, edit tx)
    check_orders(before, after, edit tx)
    check_quarantines(before, after, edit tx)
    check_cleanings(before, after, edit tx)
    check_studies(before, after, edit tx)
    check_authors(before, after, edit tx)

    if not tx.skips_proof {
      proof cleanings_stay_apart(before, after)
      proved require if before.is_valid() { after.is_valid() }

      // Staff can't leave a sampler without its closing blank, and another sampler can only do so
      // by admitting that it ran one of its cartridges. The id is tested last, since the proof
      // can't show that every name is short enough to make one.
      proof stranding_needs_a_cause(before, after)
      proved require every name: Text {
        if before.is_valid() and after.is_stranded(name) and not before.is_stranded(name) {
          has_one_set_aside(before, after, name) or tx.user_id == access.sampler_id(name)
        }
      }
    }
  }
}

// A new order takes a free cartridge from its own sampler (rules 1 and 2).
fn check_cartridges(before: State, after: State, edit tx: Tx) {
  takes_free = after.orders.all_changes(before.orders, (_, was, now) => {
    was is not none
      or (now is some(order)
        and order.outcome is :unconfirmed
        and after.is_taken_once_at_most(order.cartridge))
  })

  kept_takes_free = tx.keeps_rule("a new order's cartridge is in no other order", takes_free)
  proved require kept_takes_free

  takes_own = after.orders.all_changes(before.orders, ((name, _), was, now) => {
    was is not none
      or (now is some(order)
        and after.samplers.get(name) is some(sampler)
        and sampler.aboard.has(order.cartridge))
  })

  kept_takes_own = tx.keeps_rule("a new order's cartridge is aboard its sampler", takes_own)
  proved require kept_takes_own

  spares_set_aside = after.orders.all_changes(before.orders, (_, was, now) => {
    was is not none or (now is some(order) and not after.is_set_aside(order.cartridge))
  })

  kept_spares_set_aside = tx.keeps_rule("a new order's cartridge isn't set aside", spares_set_aside)
  proved require kept_spares_set_aside
}

// A sampler keeps a cartridge for its closing blank (rule 3).
fn check_last_cartridge(before: State, after: State, edit tx: Tx) {
  leaves_one = after.orders.all_changes(before.orders, ((name, _), was, now) => {
    was is not none or now?.purpose == :closing_blank or after.has_free_cartridge(name)
  })

  kept_leaves_one = tx.keeps_rule("only the closing blank takes the last cartridge", leaves_one)
  proved require kept_leaves_one

  // A sampler may say that its last cartridge has gone, since refusing wouldn't bring it back.
  reload_leaves_one = after.samplers.all_changes(before.samplers, (name, was, now) => {
    (earlier, later) = (was else return true, now else return true)
    is_reload = earlier.loaded != later.loaded
      or (earlier.aboard != later.aboard and tx.user_id != access.sampler_id(name))
    not is_reload or not after.lacks_closing_cartridge(name)
  })

  kept_reload =
    tx.keeps_rule("a reload leaves a cartridge for a blank that's owed", reload_leaves_one)
  proved require kept_reload

  accepting_leaves_one = after.orders.all_changes(before.orders, ((name, _), was, now) => {
    not is_acceptance(was, now)
      or before.lacks_closing_cartridge(name)
      or not after.lacks_closing_cartridge(name)
  })

  kept_accepting_leaves_one =
    tx.keeps_rule("an acceptance calls for no blank that can't be taken", accepting_leaves_one)
  proved require kept_accepting_leaves_one
}

// What's on record of an order stays there (rules 2 and 6), and orders come one at a time.
fn check_orders(before: State, after: State, edit tx: Tx) {
  stays = after.orders.all_changes(before.orders, (_, was, now) => {
    earlier = was else return true
    now is some(later) and later.follows_from(earlier)
  })

  kept_stays = tx.keeps_rule("an order keeps its cartridge, and is confirmed only once", stays)
  proved require kept_stays

  stays_accepted = after.orders.all_changes(before.orders, (_, was, now) => {
    was?.is_accepted != true or now?.is_accepted == true
  })

  kept_accepted = tx.keeps_rule("an acceptance is never lost", stays_accepted)
  proved require kept_accepted

  in_turn = after.orders.all_changes(before.orders, ((name, number), was, _) => {
    was is not none or after.is_turn_of(name, number)
  })

  tx.guard_rule("a new order follows its sampler's last, once confirmed", in_turn)
  proved require if not tx.skips_proof and before.is_valid() { in_turn }
}

// Verdicts, and the quarantines that follow from them (rule 9).
fn check_quarantines(before: State, after: State, edit tx: Tx) {
  spares_quarantined = after.orders.all_changes(before.orders, ((name, _), was, now) => {
    was is not none or now?.purpose.is_blank != false or not after.is_in_quarantine(name)
  })

  tx.guard_rule("no sample is ordered in quarantine", spares_quarantined)
  proved require if not tx.skips_proof and before.is_valid() { spares_quarantined }

  // Too little water can't show that there's no contamination, so it can't verify a sample.
  has_grounds = after.orders.all_changes(before.orders, (_, was, now) => {
    order = now else return true
    match order.verdict {
      none => was?.verdict is none
      some(_) if was?.verdict == order.verdict => true
      some(:clean) => order.is_full_blank()
      some(:failed) => order.outcome is :ran(_)
    }
  })

  kept_has_grounds =
    tx.keeps_rule("a verdict stays, and needs a blank that can show it", has_grounds)
  proved require kept_has_grounds
}

// A cleaning stays on record (rule 6), with a full blank between it and any full sample (rule 10).
fn check_cleanings(before: State, after: State, edit tx: Tx) {
  cleanings_stay = after.samplers.all_changes(before.samplers, (_, was, now) => {
    (earlier, later) = (was else return true, now else return true)
    later.cleanings.first_items(earlier.cleanings.size) == earlier.cleanings
  })

  kept_cleanings = tx.keeps_rule("a cleaning is never changed or lost", cleanings_stay)
  proved require kept_cleanings

  cleaned_in_turn = after.samplers.all_changes(before.samplers, (name, was, now) => {
    later = now else return true
    earlier = was else return later.cleanings.is_empty()
    added = later.cleanings.get(earlier.cleanings.size) else return true
    later.cleanings.size == earlier.cleanings.size + 1
      and after.may_clean_after(name, added.after_order)
  })

  kept_cleaned_in_turn =
    tx.keeps_rule("a cleaning follows every order, and any blank that's owed", cleaned_in_turn)
  proved require kept_cleaned_in_turn

  accepted_apart = after.orders.all_changes(before.orders, ((name, number), was, now) => {
    not is_acceptance(was, now) or after.is_clear_of_cleanings(name, number)
  })

  tx.guard_rule("a full blank lies between a cleaning and an accepted sample", accepted_apart)
  proved require if not tx.skips_proof and before.is_valid() { accepted_apart }
}

// No study or sampler is lost (rule 6).
fn check_studies(before: State, after: State, edit tx: Tx) {
  nothing_leaves = after.studies.all_changes(before.studies, (_, _, now) => now is not none)
    and after.samplers.all_changes(before.samplers, (_, was, now) => {
      sampler = now else return false
      if was is some(earlier) {
        earlier.study == sampler.study
      } else {
        after.studies.has(sampler.study)
      }
    })

  kept_nothing_leaves = tx.keeps_rule("a study stays, and so do its samplers", nothing_leaves)
  proved require kept_nothing_leaves
}

// Who may make each change (rule 7). The last three also guard rules 2, 1 and 6, in that order.
fn check_authors(before: State, after: State, edit tx: Tx) {
  by_scientist = tx.role >= access.scientist_role
  studies_by_scientist = after.studies.all_changes(before.studies, (_, _, _) => by_scientist)
  tx.guard_rule("only a scientist changes a study", studies_by_scientist)

  verdicts_by_scientist = after.orders.all_changes(
    before.orders,
    (_, was, now) => by_scientist or was?.verdict == now?.verdict,
  )
  tx.guard_rule("only a scientist judges a blank", verdicts_by_scientist)

  strikes_by_scientist = after.orders.all_changes(
    before.orders,
    (_, was, now) => by_scientist or (was?.is_struck == true) == (now?.is_struck == true),
  )
  tx.guard_rule("only a scientist strikes or restores a sample", strikes_by_scientist)

  accepted_by_scientist = after.orders.all_changes(
    before.orders,
    (_, was, now) => by_scientist or not is_acceptance(was, now),
  )
  tx.guard_rule("only a scientist accepts a sample", accepted_by_scientist)

  cleanings_by_staff = after.samplers.all_changes(before.samplers, (_, was, now) => {
    tx.role >= access.technician_role or was?.cleanings == now?.cleanings
  })

  tx.guard_rule("only staff record a cleaning", cleanings_by_staff)

  own_row = after.samplers.all_changes(before.samplers, (name, _, _) => access.speaks_for(tx, name))
  own_orders =
    after.orders.all_changes(before.orders, ((name, _), _, _) => access.speaks_for(tx, name))
  tx.guard_rule("a sampler speaks only for itself", own_row and own_orders)

  // The rest are changes that only a sampler can make, and staff can't.
  given_back = after.orders.all_changes(before.orders, ((name, number), _, now) => {
    order = now else return true
    order.outcome is not :skipped
      or (tx.user_id == access.sampler_id(name)
        and after.samplers.get(name) is some(sampler)
        and sampler.has_given_back(number, order.cartridge))
  })

  kept_given_back =
    tx.keeps_rule("only its sampler gives a reserved cartridge back, untouched", given_back)
  proved require kept_given_back

  stays_aside = after.samplers.all_changes(before.samplers, (name, was, now) => {
    later = now else return true
    earlier = was else return later.set_aside.is_empty()
    earlier.set_aside == later.set_aside
      or (tx.user_id == access.sampler_id(name)
        and Set.of(later.set_aside).has_all(Set.of(earlier.set_aside)))
  })

  kept_aside = tx.keeps_rule("only a sampler sets a cartridge aside, and for good", stays_aside)
  proved require kept_aside

  stays_disputed = after.orders.all_changes(before.orders, ((name, _), was, now) => {
    was?.reported_ml == now?.reported_ml
      or (now?.reported_ml is not none and tx.user_id == access.sampler_id(name))
  })

  kept_disputed =
    tx.keeps_rule("only its sampler contradicts a volume, and that stays shown", stays_disputed)
  proved require kept_disputed
}

fn is_acceptance(was: read Order?, now: read Order?) -> Bool {
  now?.is_accepted == true and was?.is_accepted != true
}

fn State.is_taken_once_at_most(self, label: Str) -> Bool {
  claim result == @is_taken_once_at_most_spec(label)

  @orders.count_by(it => it.cartridge, label) <= 1
}

fn State.is_turn_of(self, name: Str, number: Int) -> Bool {
  if number <= 1 { return number == 1 }
  @orders.get((name, number - 1)) is some(previous) and previous.outcome is not :unconfirmed
}

fn State.may_clean_after(self, name: Str, number: Int) -> Bool {
  history = @history(name)
  number == history.size and orders.unconfirmed(history) is none and not orders.owes_blank(history)
}
