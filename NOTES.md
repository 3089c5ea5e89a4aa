# Notes

## Open questions about the spec
None.

## Rules that must always hold
1. No cartridge is used twice: no sampler is told to run one that's used or set aside. Once a sampler
   reports water through a named cartridge of its latest reload, no new order takes that cartridge.
2. An order that the sampler hasn't confirmed keeps its cartridge, however long that takes.
3. A sampler always keeps a cartridge for its closing blank, and neither a reload nor a bad reading
   cancels that blank. If the cartridge is set aside, rule 1 wins.
4. Samples between a failed blank and the previous clean one don't count toward the study, and nor
   do struck ones. Every other full sample does, and only once. An accepted sample is a full sample in
   all of these rules.
5. A filter is spent on a sample only where the study still has a gap, and never in unknown water. A
   check-in that's sent twice spends no more than one cartridge.
6. Nothing that the service has acknowledged is lost. A recorded volume, cleaning or acceptance never
   changes.
7. Only scientists change a study, judge a blank, or accept, strike or restore a sample. A sampler
   speaks only for itself.
8. A report that names one cartridge changes no order that has another, and never sets that order's
   cartridge aside.
9. A sampler in quarantine is never told to start a sample or repeat, and only a scientist's verdict
   ends a quarantine.
10. A full blank always lies between a cleaning and any full sample that its sampler took before it or
    takes after it.
11. Whatever the clock does, no rest or hold on a gap has more left to run than its own length and a
    minute.

## Other rules
- A failed blank reaches back to the previous *clean* one on that sampler, across reloads, or to its
  first sample if there's none. An unread blank shields nothing, but samples count again if a blank in
  between later proves clean.
- A sample counts before its blank is read, and so does one that was taken after a blank that failed.
- A sampler is in quarantine exactly while it has a failed blank with no clean one later in its orders,
  whenever the verdicts arrived. A cleaning, a reload or a new key doesn't end it.
- In quarantine, a blank that's owed is a `closing_blank`. The sampler waits with `quarantined` in place
  of a sample, the rest before one, `no_gap` or `no_reading`.
- Any sampler may be cleaned, even a retired one, unless an order is unconfirmed or a blank is owed.
  Cleaning it again with no order in between changes nothing.
- After any cleaning, an `opening_blank` is ordered until one runs in full: in any water, even in a
  covered study, and with no rest first. It needs two ready cartridges and a sampler that isn't closed.
  One that clogs or is given back has the same rests as any blank, and a second cleaning doesn't end
  them. Being due one isn't `owes_blank`.
- A repeat only follows a clog. A failed blank just reopens gaps, which are filled like any others.
- A rest begins when the order was first made, even if it was sent again later.
- An order counts as made long ago only while it's more than a minute ahead of the clock. If the clock
  catches up with it, its rest or its hold on a gap runs as usual.
- A retired sampler still owes its blank, so it can't be emptied.
- A blank also follows the sample that completes the study, and one that clogs is repeated.
- Clogged samples and clogged blanks count together toward `max_repeats`, so a blank can rest after its
  first clog.
- A closing blank is only taken if a full sample has come since the last full blank. If it clogs on
  the last cartridge, its samples still count, unverified, and the sampler heads the reload list.
- A closed sampler that's reloaded shows `is_closing` false. But it starts no sample, new or sent again,
  until `owes_blank` is false, and any blank that's ordered meanwhile is a `closing_blank`.
- An unconfirmed sample keeps other samplers from its gap for 12 hours. If it's reported later it
  still counts, so a target can end up with more than it needs.
- An unconfirmed sample is sent again only within those hours, while the tide and salinity are exactly
  as ordered, the gap is still there, and the sampler is open, out of quarantine and has another
  cartridge. Otherwise it has to be confirmed. A blank is sent again for as long as its cartridge is
  listed and not set aside.
- A sampler that has given back five orders in a row is `resting` until an hour after the last was
  ordered, whatever the design says. A blank waits for that only if the last was a blank too.
- A sample is recorded under the tide and salinity of the check-in at which it's told to start. A new
  design recounts every sample by those, but doesn't change which ones clogged.
- A salinity's range is checked before it's cut, so 100.0001 and -0.0001 are bad readings. Plain digits
  in quotes are read as a number, and any other text, even `"1e1"`, is a bad reading.
- A misread label isn't mended, so `C2` doesn't list c2. A body that isn't valid Unicode still gets 400.
- A loaded cartridge that the sampler stops listing is `missing`, and isn't relied on until it's listed
  again. One that's listed but wasn't in the latest reload gets no new order, though the sampler can
  still run or give back an order that had reserved it.
- If a sampler reports a volume for an order that it gave back, the order stays skipped and yields no
  sample. The cartridge is set aside, as is one that's named under a number with no order for it
  (README.md has the limits).
- A cartridge that's set aside is `missing` in whichever sampler holds it, unless an order has it, and
  no reload may have it. An unconfirmed order on it gets `confirm`, and is recorded as usual if it had
  already run. A sample on it counts until it's struck, so every order on it shows `set_aside`.
- An order that's confirmed by hand spends its cartridge, even at 0 ml. So does one that's reported at
  0 ml without its cartridge in `remaining`, which is a clog even if it was never started.
- A volume is final, but a full sample or repeat can be struck. Its cartridge stays used, it calls for
  blanks as before, and it still shows its `cleanliness`. Striking or restoring any other order gets
  `not_a_full_sample`. A cartridge that was given back has no order, so it gets 404.
- A sample or repeat that clogged after at least 1 ml can be accepted, at any time, and is then full in
  its own place among the orders. So it ends a run of clogs, and calls for a blank only if no full one
  has followed it. After a close and a reload, that's a `closing_blank` unless a sample has been ordered
  since. A repeat that was already ordered stays one, and is sent again like any unconfirmed sample.
- A sample that's refused with `cleaned_before_blank` can never be accepted, and nothing warns of that
  before the cleaning. `blank_owed` lasts until the sampler is reloaded, even a retired one. If the
  sampler already owes a blank, accepting adds no debt, and goes through.
- A verdict needs a confirmed blank, and can be replaced. A blank that clogged can fail, but can't be
  clean. One whose cartridge is set aside is listed and judged like any other.
- A sample is verified once a clean blank follows it with no failed or unread full blank in between.
  A clogged blank doesn't prevent that, but if it later fails, the sample stops counting.
- A reload is refused if it has a cartridge that's used, or that another sampler has or has reserved,
  or if it leaves none for a blank that's owed. One that's reserved doesn't serve for that, even if
  it's reserved for the blank. A reload with no close before it doesn't force a blank, even if the
  sampler was down to its last cartridge.
- The reload list has, in this order: samplers that owe a blank and have no cartridge (`blank_owed`);
  those whose quarantine `needs_cleaning`; and, while their study isn't covered, those with at most one
  (`out`), those that are `closed`, and those down to a quarter of their capacity (`low`). A retired
  sampler is never listed. Nor is one just for `needs_blank`, so in a covered study nobody is sent to a
  cleaned sampler that's closed or has fewer than two cartridges. Nor is one listed for being silent, or
  for `blank_owed` while its blank is unconfirmed.
- On a route that takes no body, the 400 for one comes before a 404 for a missing row or a 409, whatever
  the content type. `null`, or white space alone, is such a body.
- The service is for one laboratory, whose staff all see everything. A sampler stays in one study, and
  no study, sampler or order is ever deleted.
