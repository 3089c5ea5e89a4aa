# Reviews
Nothing below is still open. The bug is fixed, as are questions 2 and 4 of the second review, and 1 and 2
of the first. The owner settled the others as the program has them.

## 2027-01-07, a second review, of commit 509f976
**One bug was found.** It's seen only after the server's clock is set back.

### The bug: a rest and the 12 hours grow by as much as the clock is set back
This was seen in scenes that run the real `main`, with `move_clock`. The study has `volume_ml` 1000,
`rest_minutes` 0, `max_repeats` 2 and `samples_per_blank` 100. It needs 9 samples at ebb and 1 at low,
both from 0 to below 5. Pier, buoy and dock have 9 cartridges each, and the salinity is 2.

**Input.** The clock is 365 days fast. Pier is told to sample at ebb, and reports 1000 ml at high tide.
Buoy is told to sample at low, and doesn't report. Then the clock is put right.

| Then | The right answer | What the program did |
|-|-|-|
| Pier checks in at ebb, at once and 364 days later | `run` a `sample`. The study has no rest, and README.md says that a sampler which hasn't jammed is `resting` only "within `rest_minutes` of being given an order that it ran" | `wait` with `resting`, both times. It sampled on day 365 |
| Dock checks in at low, 364 days later | `run` a `sample`. By NOTES.md, an unconfirmed sample keeps others from its gap for 12 hours | `wait` with `no_gap` |
| Buoy then checks in at low | `confirm`. A sample is sent again only within those hours | `run` order 1 again |

The reload list is empty, and `GET /samplers/pier` shows nothing wrong, so a season could pass unsampled.
A small step does the same in proportion: after a sample and a step back of 2 hours, pier rests for 2 hours.

**It can hold up a closing blank too.** Pier takes a full sample, and is closed. With the clock 365 days
fast, its closing blank clogs twice and is ordered a third time. The clock is put right, and pier reports a
third clog. With no rest, it should get another `closing_blank` at once. It got `resting`, and still did
30 days later, and after a reload and another close, while a cleaning got `blank_owed`.

Staff can get round the rests, if they know how. Closing pier, letting it take its blank and reloading it
ended the first, and raising `max_repeats` ended the second.

### What was tried
This review looked where the one below didn't.
- In scenes: 2 s before and at the end of an hour's rest, a year's rest and the 12 hours, the last across
  a power failure. Also reports sent again after a full disk and after a failed sync.
- 451 random seasons of 400 steps, on a copy that was changed only so that a header moves its clock
  forward. Samplers followed README.md while requests and replies were lost, and 7,818 old check-ins
  arrived late. Judged by what each sampler really ran, no filter was used twice, rests, repeats and
  counts were right, and every study was finished with staff doing only what the lists asked.
- Data from 63 such seasons, with no moving clock, on the build before acceptance (8cd3366). All 568 answers
  were the same after the upgrade. That build refuses the data once a sample is accepted, and loses nothing.
- 200 samplers of one study checking in together, up to 43,400 orders. None was refused, and the slowest
  took 3.6 s. With memory full, a report, a close and a retirement were still saved, though the reload list
  got 503.
- `Idempotency-Key` on a check-in, and on a close, a cleaning and a reload across a kill. Unknown and
  repeated fields, other methods and content types, and staff who share a name or are named as a sampler.

### For the owner to decide
Each was seen, and could hurt a user, but no rule forbids it. The worst is first.

1. **Should `confirm` name its cartridge?** It gives only `order`. A sampler that never heard the `run`
   can't "always name the cartridge", so requiring that (question 3 below) would stop it. After a restore,
   pier has run an old order 1 on c1, and misses the reply with a new order 1 on c2. Asked to confirm order
   1, it reports c1, and gets `contradicts_record` and `confirm` each time. It's on no list.
2. **Should one odd label stop a sampler?** If `remaining` has `D4`, or a label twice, the check-in gets
   400. Its report isn't saved, its closing blank isn't ordered, and staff see no change. A well-formed
   label that was never loaded is just ignored. A salinity of `"NaN"` or `""` gets 400 too, as a wrong type.
3. **Should a silent sampler be listed for a visit?** Pier completes the study, is told to run its blank,
   and is never heard from. After 90 days the study `is_covered` with nothing verified, and the reload list
   is empty. Staff have to look at each sampler's `checked_in_at`.
4. **Should a body be refused where a route takes none?** `PUT /cartridges/c1/acceptance` with
   `{"accepted": false}` accepts the sample for good, and `{"struck": false}` strikes one. A cleaning
   that's sent with last month's `cleaned_at` is recorded as today's, and can't be changed.
5. **Should a closing blank rest after its first clog?** Clogged samples count toward `max_repeats` too.
   With `rest_minutes` 10080, pier takes a full sample, later clogs twice, and is closed. Its closing blank
   stops at 990 ml, and it rests for a week with 8 cartridges ready, and can't be cleaned until then.
6. **Should an order that was never started count as a clog?** Buoy misses the reply with order 1 on b1,
   and a reload takes b1 out. It confirms 0 ml, and can't list b1. The unused b1 is then spent and
   `clogged`, and the next order is a `repeat`.

## 2027-01-07, of commit 07fd0d8
**No bug was found.** There are some questions for the owner below.

### What was tried, on the built server
- 388 random seasons of 250 steps, with about 200 kills and restarts, held to a separate model of
  README.md's and NOTES.md's rules. They had every route that changes data but those for keys. The only
  difference was on the reload list, while a blank is unconfirmed (question 5).
- 2,703 salinities with digits past the third place, and odd ones such as -0, 1e400 and 200,000 digits.
  Also odd volumes, order numbers, designs, labels and page marks.
- Every route as a stranger, a sampler, a technician and a scientist, and repeats of the two that give a key.
- 60 rounds of races: for a study's last gaps, for one cartridge, and of an acceptance with a cleaning.
- 600 samplers of 1,000 cartridges, where the reload list took 0.4 s at most, and 34,500 orders over 200
  targets, where a check-in took 20 ms.
- Data from the first documented build (884e869): its orders and counts were the same, and its 45 clogs
  could be accepted.
- A linked data folder works, and a second server on one folder is refused. So is a data file that's
  cut short after a clean stop. If it's cut after a kill, the store's library takes that for a torn
  write: it logs one line, and starts without the changes that were cut off.
- Not tried: anything that needs the clock to move, such as the end of a rest or of the 12 hours.

### For the owner to decide
Each was seen, and could hurt a user, but follows from a rule in README.md or NOTES.md, or is a fair
reading of one. The worst is first. The study has `volume_ml` 1000 and no rest.

1. **Should a cartridge be kept out of use when a report that names it matches no order?** Pier is told
   to run order 1 on c1, and the service is restored from a backup made before that. Pier reports 1000 ml
   through c1, and gets `unknown_order`. c1 is then just `missing`: a reload with it gets 200, and pier is
   told to run it. The same happens to c2 if pier runs that by mistake and reports it under c1's order
   (`contradicts_record`). Rule 9 asks for the second, but in both the service was told that the filter
   was used, and staff never see the report.
2. **Should staff hear when a sampler contradicts a volume that they entered by hand?** A closing blank
   is confirmed by hand at 1000 ml, and pier then reports 100 ml. Only pier is told. The blank stays
   `full`, pier can be cleaned, and judging the blank clean verifies its sample. A blank can't be struck.
   The other way round, a sample that's confirmed at 0 ml and then reported at 1000 can never count.
3. **Should a report have to name its cartridge?** After a restore, pier is given a new order 1 on c2,
   and repeats its old report of order 1 with no `cartridge`. That's `recorded`, and a sample that was
   never taken counts, with nothing to mark it. README.md warns of this.
4. **Should a blank on a set-aside cartridge verify samples?** Pier gives back order 2, a closing blank
   on c2, and gets order 3 on c2. It reports 1000 ml for both. The blank is listed as unread with no
   mark, can be judged clean, and verifies its sample. Only the orders show `set_aside`.
5. **Should the reload list have a sampler whose unconfirmed blank has lost its cartridge?** In question
   4, between the two reports, pier shows `owes_blank` true and nothing `ready`, and its one cartridge is
   set aside. In a covered study the list is empty, though NOTES.md lists "samplers that owe a blank and
   have no cartridge". It's listed once it confirms the order short, so never if it falls silent.
6. **Should a visit warn of short samples?** c1 stops at 990 ml, and pier is closed. It owes no blank,
   and neither it nor the reload list shows the clog. A technician's cleaning gets 200, and accepting c1
   gets `cleaned_before_blank` for good. This is the first open question in NOTES.md.
7. **Should a sample be accepted when its blank will never be taken?** This is the second. A retired,
   emptied sampler's clog gets `blank_owed`. After a reload with any label it's accepted and counts,
   and a retired sampler is never on the reload list. It's also accepted with no cartridge left while a
   repeat is unconfirmed, and if that repeat clogs, the acceptance alone is why a blank is owed.
8. **Should README.md ask for three cartridges after a cleaning?** It says "at least two", and that an
   opening blank which clogs is ordered again. With two, one clog leaves pier waiting with
   `last_cartridge_kept`, and it takes another visit.

Also seen, and already settled by the owner: a sample taken after a failed blank counts, and a later clean
blank ends the quarantine with no cleaning; in a covered study, nobody is sent to a closed sampler that
`needs_blank`; and a volume of -1 gets 400 and saves nothing, even when a closing blank is waiting on it.
