# Notes

## Open questions about the spec
None.

## Rules that must always hold
1. No cartridge is used twice: no sampler is told to run one that's used or set aside. Once a sampler
   reports water through a named cartridge of its latest reload, no new order takes that cartridge.
2. An order that the sampler hasn't confirmed keeps its cartridge, however long that takes.
3. A sampler always keeps a cartridge for its closing blank, and neither a reload nor a bad reading
   cancels that blank. If the cartridge is set aside, rule 1 wins.
4. Samples between a failed blank and the previous clean one don't count toward the study, and nor
   do struck ones. Every other full sample does, and only once. An accepted sample is a full sample in
   all of these rules.
5. A filter is spent on a sample only where the study still has a gap, and never in unknown water. A
   check-in that's sent twice spends no more than one cartridge.
6. Nothing that the service has acknowledged is lost. A recorded volume, cleaning or acceptance never
   changes.
7. Only scientists change a study, judge a blank, or accept, strike or restore a sample. A sampler
   speaks only for itself.
8. A report that names one cartridge changes no order that has another, and never sets that order's
   cartridge aside.
9. A sampler in quarantine is never told to start a sample or repeat, and only a scientist's verdict
   ends a quarantine.
10. A full blank always lies between a cleaning and any full sample that its sampler took before it or
    takes after it.
11. Whatever the clock does, no rest or hold on a gap has more left to run than its own length and a
    minute.

## Other rules
### Samples and orders
- A failed blank reaches back to the previous *clean* one on that sampler, across reloads, or to its
  first sample if there's none. An unread blank shields nothing, but samples count again if a blank in
  between later proves clean. The gaps that reopen get ordinary samples, and not repeats.
- A new design recounts every sample by the water in which it was ordered, but doesn't change which ones
  clogged.
- An unconfirmed sample keeps other samplers from its gap for 12 hours. If it's reported later it still
  counts, so a target can end up with more than it needs. It's sent again only if the tide and salinity
  are exactly as ordered, and otherwise has to be confirmed.
- A rest begins when its order was first made, even if that was sent again later. If the clock catches up
  with an order that counted as made long ago, its rest or its hold on a gap runs as usual.
- Only a full sample or repeat can be struck or restored, and any other order gets `not_a_full_sample`.
  A struck one keeps its cartridge, calls for blanks and shows its `cleanliness`.
- An accepted sample is full in its own place among the orders. So it ends a run of clogs, and calls for a
  blank only if no full one has followed it. A repeat that was already ordered stays one.

### Blanks
- A blank also follows the sample that completes the study. One that clogs is repeated, and one that's
  unconfirmed is sent again for as long as its cartridge is listed and not set aside.
- A closing blank is only taken if a full sample has come since the last full blank. If it clogs on the
  last cartridge, its samples still count, unverified.
- After any cleaning, an `opening_blank` is ordered until one runs in full: in any water, even in a
  covered study, and with no rest first. One that clogs or is given back has the same rests as any blank,
  and a second cleaning doesn't end them. Being due one isn't `owes_blank`.
- A verdict needs a confirmed blank, and can be replaced.
- A quarantine goes by the order in which blanks ran, whenever their verdicts arrived. The sampler waits
  with `quarantined` in place of a sample, the rest before one, `no_gap` or `no_reading`.

### Cartridges
- A loaded cartridge that the sampler stops listing is `missing`, and isn't relied on until it's listed
  again. One that's listed but wasn't in the latest reload gets no new order, though the sampler can
  still run or give back an order that had reserved it.
- An order that's confirmed by hand spends its cartridge, even at 0 ml. So does one that's reported at
  0 ml without its cartridge in `remaining`.
- An order that was given back yields no sample, even if water is later reported for it. Its cartridge
  has no order, so the routes under `/cartridges` give 404 for it until another order takes it.
- A cartridge that's set aside is `missing` in whichever sampler holds it, unless an order has it. An
  unconfirmed order on it gets `confirm`, and is recorded as usual if it had already run. A sample on it
  counts until it's struck.

### Visits
- A reload is refused if it has a cartridge that's used, or that another sampler has or has reserved,
  or if it leaves none for a blank that's owed. One that's reserved doesn't serve for that, even if
  it's reserved for the blank.
- The reload list has, in this order: samplers that owe a blank and have no cartridge (`blank_owed`);
  those whose quarantine `needs_cleaning`; and, while their study isn't covered, those with at most one
  (`out`), those that are `closed`, and those down to a quarter of their capacity (`low`).
- A retired sampler is never on the reload list, but is cleaned and reloaded like any other. It still owes
  its blank, so it can't be emptied then, and needs a cartridge before an acceptance can make it owe one.

### Requests
- A salinity's range is checked before it's cut, so 100.0001 and -0.0001 are bad readings. Plain digits
  in quotes are read as a number, and any other text, even `"1e1"`, is a bad reading.
- A body that isn't valid Unicode gets 400, even if the bad bytes are in a label.
- On a route that takes no body, the 400 for one comes before a 404 for a missing row or a 409, whatever
  the content type. `null`, or white space alone, is such a body.
