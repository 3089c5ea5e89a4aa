# Notes

## Open questions about the spec
- **Do samples taken after a failed blank count?** The spec only drops those before it. Here they
  count until a later blank fails too, and the sampler isn't stopped.
- **Does a blank that has no verdict yet shield the samples before it?** Here it doesn't. A failure
  reaches back to the previous *clean* blank on that sampler, across reloads, or to its first sample
  if there's none. Samples count again if a blank in between later proves clean.
- **Does a sample count before its blank is read?** Here it does, as "stop counting" suggests.
  Coverage shows how many are also verified by a clean blank.
- **Is a sample verified if a clogged blank lies between it and its clean one?** Here it is, since a
  clogged blank can never be called clean. So if that blank is read later and fails, a sample that was
  shown as verified stops counting.
- **"Repeats after clogs and blanks"** is read as a list: the service orders samples, repeats after
  clogs, and blanks. A failed blank just reopens gaps, which are filled like any others.
- **Should a report name its cartridge?** Here it has only the order's number, and numbers are given
  out again after a restore from backup. If a report from before the restore is repeated late, once a
  new order has its number, it confirms that order, and a sample that wasn't taken can count. That's a
  hole in rule 6, and closing it changes what samplers send.
- **When does a rest begin?** Here it's when the order was first made. So if a reply is lost and the
  order is sent again an hour later, the next sample can follow at once. Counting from the report would
  prevent that, but would lengthen every rest by the time that a sampler takes to report.
- **Does a retired sampler still owe its blank?** Here it does, so it can't be emptied, and its last
  free cartridge can't go to another sampler unless one takes its place.

## Rules that must always hold
1. No cartridge is used twice: no sampler is told to run one that's used or set aside.
2. An order that the sampler hasn't confirmed keeps its cartridge, however long that takes.
3. A sampler always keeps a cartridge for its closing blank. If that one is set aside, rule 1 wins.
4. Samples between a failed blank and the previous clean one don't count toward the study, and nor
   do struck ones. Every other full sample does, and only once.
5. A filter is spent on a sample only where the study still has a gap, and never in unknown water.
6. Nothing that the service has acknowledged is lost, and a check-in that's sent twice spends no
   more than one cartridge.
7. Only scientists change a study, judge a blank, or strike or restore a sample. A sampler speaks only
   for itself.
8. Neither a reload nor a bad reading cancels a closing blank.

## Other rules
- A blank also follows the sample that completes the study, and one that clogs is repeated.
- A closing blank is only taken if a full sample has come since the last full blank. If it clogs on
  the last cartridge, its samples still count, unverified, and the sampler heads the reload list.
- A closed sampler that's reloaded shows `is_closing` false. But it starts no sample, new or sent again,
  until `owes_blank` is false, and any blank that's ordered meanwhile is a `closing_blank`.
- An unconfirmed sample keeps other samplers from its gap for 12 hours. If it's reported later it
  still counts, so a target can end up with more than it needs.
- An unconfirmed sample is sent again only within those hours, while the tide and salinity are exactly
  as ordered, the gap is still there, and the sampler is open and has another cartridge. Otherwise it
  has to be confirmed. A blank is sent again for as long as its cartridge is listed.
- A sampler that has given back five orders in a row is `resting` until an hour after the last was
  ordered, whatever the design says. A blank waits for that only if the last was a blank too.
- A sample is recorded under the tide and salinity of the check-in at which it's told to start. A new
  design recounts every sample by those, but doesn't change which ones clogged.
- A salinity's range is checked before it's cut, so 100.0001 and -0.0001 are bad readings. Plain digits
  in quotes are read as a number.
- A loaded cartridge that the sampler stops listing is `missing`, and isn't relied on until it's listed
  again. One that's listed but wasn't in the latest reload gets no new order, though the sampler can
  still run or give back an order that had reserved it.
- If a sampler reports a volume for an order that it gave back, the order stays skipped and yields no
  sample. The cartridge is set aside: it's `missing` in whichever sampler holds it, unless an order has
  it, and no reload may have it. An unconfirmed order on it gets `confirm`, and is recorded as usual if
  it had already run.
- An order that's confirmed by hand spends its cartridge, even at 0 ml.
- A volume is final, but a full sample or repeat can be struck. Its cartridge stays used, it calls for
  blanks as before, and it still shows its `cleanliness`. Striking or restoring any other order gets
  `not_a_full_sample`. A cartridge that was given back has no order, so it gets 404.
- A verdict needs a confirmed blank, and can be replaced. A blank that clogged can fail, but can't be
  clean.
- A sample is verified once a clean blank follows it with no failed or unread full blank in between.
- A reload is refused if it has a cartridge that's used, or that another sampler has or has reserved,
  or if it leaves none for a blank that's owed. One that's reserved doesn't serve for that, even if
  it's reserved for the blank. A reload with no close before it doesn't force a blank.
- The reload list has, in this order: samplers that owe a blank and have no cartridge (`blank_owed`);
  and, while their study isn't covered, those with at most one (`out`), those that are `closed`, and
  those down to a quarter of their capacity (`low`). A retired sampler is never listed.
- The service is for one laboratory, whose staff all see everything. A sampler stays in one study, and
  no study, sampler or order is ever deleted.
