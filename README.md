# Water Sampler Cartridge Planner

This HTTP service is for a laboratory that detects species from the traces of DNA in an estuary.
Unattended samplers catch those traces by pumping water through filters. Each filter is in a
**cartridge** that can be used only once, and a sampler holds only so many, so the service tells each
sampler when to spend one.

Scientists say how many samples a study needs at each tide and salinity. A sampler checks in with the
water that it's in, and gets an **order** to take a sample if the study still has a gap there. A run is
**full** if it filters all the water that was asked for. One that stops short is a **clog**, and may be
repeated on another cartridge.

Every few samples, a sampler is told to run a **blank**, which filters clean water to reveal
contamination. It always keeps a cartridge for a **closing blank** after its last sample. If the
laboratory finds that a blank has failed, the samples since the previous clean one stop counting. The
sampler is then in **quarantine**, and takes no samples until a later blank is judged clean.

Scientists can see what their study still lacks, and technicians get a list of the samplers to visit.

## Running it
Build the server and start it, with a token for each scientist and technician:

    stet build
    export SCIENTIST_TOKENS=ann:[REDACTED]
    export TECHNICIAN_TOKENS=tom:[REDACTED]
    tmp/main

Each of those settings is a comma-separated list of `name:token`. The server listens on `HOST` and
`PORT` (127.0.0.1:8080), and keeps its data in the folder `DATA` (data/).

The example below starts from no data, and needs curl 7.82 or later. In another shell, create a study
that needs three samples of fresh water on the ebb. Then register a sampler, and load two cartridges:

    url=127.0.0.1:8080
    ann='Authorization: Bearer [REDACTED]'
    tom='Authorization: Bearer [REDACTED]'

    curl $url/studies -H "$ann" --json '{"name": "eels", "design": {
      "volume_ml": 2000, "samples_per_blank": 4,
      "targets": [{"tide": "ebb", "salinity_from": 0, "salinity_below": 5, "needed": 3}]}}'

    # The reply has the sampler's key, which is shown only this once.
    key=$(curl $url/samplers -H "$tom" --json '{"name": "pier", "study": "eels", "capacity": 12}' |
      sed 's/.*"key":"\([^"]*\)".*/\1/')
    curl -X PUT $url/samplers/pier/cartridges -H "$tom" --json '{"cartridges": ["c1", "c2"]}'

Now play the sampler. It's told to sample with c1, then to take its closing blank with c2, and then to
wait. Each reply is shown below its request.

    check_in() { curl $url/samplers/pier/check-ins -H "Authorization: Bearer $key" --json "$1"; }

    check_in '{"tide": "ebb", "salinity": 2.5, "remaining": ["c1", "c2"]}'
    # {"next":{"action":"run","order":1,"purpose":"sample","cartridge":"c1","volume_ml":2000}}

    check_in '{"tide": "ebb", "salinity": 2.4, "remaining": ["c2"],
      "report": {"order": 1, "cartridge": "c1", "volume_ml": 2000}}'
    # {"receipt":"recorded","next":{"action":"run","order":2,"purpose":"closing_blank","cartridge":"c2","volume_ml":2000}}

    check_in '{"tide": "low", "salinity": 2.1, "remaining": [],
      "report": {"order": 2, "cartridge": "c2", "volume_ml": 2000}}'
    # {"receipt":"recorded","next":{"action":"wait","reason":"empty"}}

Suppose that the laboratory finds DNA on that blank. The study's coverage then has the sample under
`contaminated` and not `counted`, and the sampler is listed for cleaning:

    curl -X PUT $url/cartridges/c2/verdict -H "$ann" --json '{"verdict": "failed"}'
    curl $url/studies/eels/coverage -H "$ann"
    curl $url/reloads -H "$tom"
    # {"reloads":[{"sampler":"pier","study":"eels","reason":"needs_cleaning","ready":0,"bring":12,"owes_blank":false}]}

## Routes
Staff means the scientists and technicians of one laboratory, who all see everything. Names and cartridge
labels are 1 to 64 of `a-z 0-9 - _`. An error is `{"error": code, "message": …}`, with a `field` if it's
about one.

Accepting, striking, restoring, closing, recording a cleaning, and replacing or revoking a key take no
body, or `{}`. Any other body gets 400 and changes nothing. A 401 or 403 comes first.

| Route | Who | What it does |
|-|-|-|
| `POST /studies` | scientist | Creates a study from `name` and `design` |
| `PUT /studies/:study/design` | scientist | Replaces the design |
| `PUT /cartridges/:label/verdict` | scientist | Records a blank's `verdict`, `clean` or `failed` |
| `PUT /cartridges/:label/acceptance` | scientist | Accepts a sample that came up short. See below |
| `PUT`, `DELETE /cartridges/:label/strike` | scientist | Strikes a full sample, or restores it. A struck one shows `"struck": true`, and coverage has it under `struck` alone, so its gap reopens |
| `GET /studies`, `/studies/:study` | staff | Lists the studies, or shows one |
| `GET /studies/:study/coverage` | staff | Shows the `uncovered` and `covered` targets |
| `GET /studies/:study/unread-blanks` | staff | Lists the full `blanks` that have no verdict, each with `sampler`, `order`, `cartridge` and `would_release`. That's true if judging it clean would end a quarantine, and those come first. Ties go by sampler, and then order. A blank has its order's `reported_ml`, if any |
| `POST /samplers` | staff | Registers a sampler from `name`, `study` and `capacity` (2 to 1,000) |
| `GET /samplers`, `/samplers/:sampler` | staff | Lists the samplers, or shows one, with its `quarantine` and `cleanings`. Its `ready` cartridges are the free ones, which a new order may take, and `is_closing` says whether it's closed |
| `PUT /samplers/:sampler/cartridges` | staff | Reloads it. `cartridges` is all the unused ones now in it |
| `POST /samplers/:sampler/close` | staff | Has it take its closing blank, and stop until it's reloaded. If the reload comes first, the blank still comes before any sample |
| `POST /samplers/:sampler/cleanings` | staff | Records a cleaning. It gets 409 `unconfirmed` or `blank_owed` until the last order and the closing blank are done. The sampler shows its `cleanings`, oldest first, each with `after_order`, `cleaned_at` and `by` |
| `POST`, `DELETE /samplers/:sampler/key` | staff | Replaces its key, or revokes it to retire the sampler |
| `GET /samplers/:sampler/orders` | staff | Lists its orders. Takes `limit`, and the last page's `next` as `from`. An order whose cartridge is set aside shows `"set_aside": true`, since its filter may have been used twice. One whose sampler has contradicted its volume shows `reported_ml` |
| `PUT /samplers/:sampler/orders/:number/volume` | staff | Confirms an order by hand, with `volume_ml` |
| `GET /cartridges/:label` | staff | Shows the order that used or reserved a cartridge |
| `GET /reloads` | staff | Lists the samplers to visit, why, and how many cartridges to `bring` |
| `POST /samplers/:sampler/check-ins` | that sampler | See below |
| `GET /healthz` | anyone | Says that the server is up |

A **design** has:
- `targets`: up to 200 that don't overlap. Each has a `tide` (`low`, `flood`, `high` or `ebb`),
  `salinity_from`, `salinity_below` and the number of samples `needed`. Salinity is 0 to 100, with at
  most three decimal places.
- `volume_ml`: what each sample and blank should filter. Anything less is a clog, unless it's accepted.
- `samples_per_blank`: how many full samples a sampler takes between blanks.
- `rest_minutes` (60): the time from a sampler's last order that ran to its next sample.
- `max_repeats` (2): how many clogs in a row are repeated without that rest.

Setting the server's clock back can cut a rest short. An order whose `ordered_at` is more than a minute
ahead of the clock is treated as made long ago, so no rest runs from it. If it's an unconfirmed sample, it
isn't `on_order`, and gets `confirm`. It keeps its cartridge, and its time is shown as it was saved.

## Accepting a short sample
A scientist can keep a sample or repeat that clogged after at least 1 ml, by
`PUT /cartridges/c1/acceptance`, which answers 204. From then on it's a full sample like any other, here
and in every rule: it counts, calls for blanks, can be struck and isn't repeated. It shows `status`
`full` and `"accepted": true`, with `filtered_ml` as it was. Accepting it again changes nothing, and
nothing undoes it, so strike one that was accepted by mistake.

A cartridge with no order gets 404. Other refusals are 409:

| `error` | Why |
|-|-|
| `not_a_short_sample` | It's a blank, is unconfirmed, filtered all that was asked, or was confirmed at 0 ml |
| `cleaned_before_blank` | Its sampler was cleaned before any full blank followed it, so no blank can check it now |
| `blank_owed` | Its sampler owes no blank, but would, and has no cartridge for one. Reload it, and try again |

## Visiting a sampler
1. **Close it,** by `POST /samplers/pier/close`. Have a scientist accept any short samples that are worth
   keeping, since a clog calls for no blank, and after the cleaning it may be too late.
2. **Let it take its closing blank,** if it owes one. Wait until `GET /samplers/pier` shows `owes_blank`
   false and `unconfirmed_order` null, since cleaning washes away what that blank would show. If it has
   no cartridge left for the blank, reload it and close it again.
3. **Clean it,** and record that by `POST /samplers/pier/cleanings`.
4. **Reload it,** by `PUT /samplers/pier/cartridges`, with at least three cartridges. That reopens it. It
   always keeps one back, so with only two, an opening blank that clogs costs another visit.
5. **Let it take its opening blank,** which checks the cleaning, and is ordered at its next check-in. Wait
   until `GET /samplers/pier/orders` shows an `opening_blank` that's `full`. One that clogs is ordered
   again.
6. **Take both blanks to the laboratory.** `GET /studies/eels/unread-blanks` says which to read first.

A sampler that isn't in quarantine then goes on sampling, without waiting for the verdicts. Its
`quarantine` is null. Otherwise that's the first of these that applies:

| `quarantine` | What it means |
|-|-|
| `needs_cleaning` | No cleaning comes after its last failed blank. It's on the reload list for that |
| `needs_blank` | It has run no full blank since its latest cleaning |
| `needs_verdict` | The laboratory has to read that blank |

## What a sampler has to do
It checks in with `tide`, `salinity`, and `remaining`, the labels of the cartridges that it hasn't
started on. When an order is finished it adds a `report`, and sends that until it gets a reply. Its
latest check-in is always safe to send again. A volume is a whole number from 0 to 1,000,000. Any other
volume, a wrong type, an unknown tide or field, a bad label in the report or more than 1,000 entries in
`remaining` gets 400 and saves nothing. Any text in `remaining` that isn't a valid label is ignored, and
a label that's repeated counts once.

A salinity is cut to three decimal places, and never rounded up. If it's outside 0 to 100, or is text in
quotes that isn't read as a number, or it or the tide is absent or null, the check-in goes through with
its water in no target. Its report is saved and blanks are ordered as usual, and shown without the bad
reading. An unconfirmed sample gets `confirm`, and `no_reading` takes the place of `no_gap`.

The reply's `next.action` is one of:

| Action | What to do |
|-|-|
| `run` | Start `order` now: filter `volume_ml` through `cartridge`. The `purpose` is `sample` or `repeat` for estuary water, and `blank`, `opening_blank` or `closing_blank` for clean water |
| `confirm` | Don't start `order`, but report it. If it was never started, report 0 ml and keep its cartridge in `remaining`, which gives the cartridge back |
| `wait` | Nothing. The `reason` is `no_gap`, `no_reading`, `resting`, `last_cartridge_kept`, `closed`, `quarantined`, `empty` or `report_too_early` |

A report has the `order`, its `volume_ml` and its `cartridge`. **Always name the cartridge.** If the
order with that number has a different one, the receipt is `contradicts_record`, no order changes,
and the check-in goes on. A report that names none is matched by its number alone,
and numbers are given out again after a restore from backup. So one from before the restore can confirm
a new order, and a sample that was never taken then counts until a scientist strikes it. Naming it
can't tell two orders apart if they have both the same number and the same cartridge.

If a report of more than 0 ml names a cartridge, and its number has no order or one with another
cartridge, the named one is **set aside**: it's never ordered or loaded again. That's only so if it's
from that sampler's latest reload, and no order that ran has it. Any other cartridge that's named is left
alone, so one that was loaded after the backup, or is in another sampler, can still be ordered.

A report's `receipt` is `recorded`, `already_recorded`, `contradicts_record` or `unknown_order`. Only
the first records its volume, and none is a reason to send it again. A check-in that reports the number
which the next order would get is told to wait, with `report_too_early`. The next one goes on as usual.

If an order ran, and its sampler reports another volume for it, naming its cartridge or none, the receipt
is `contradicts_record`. Staff see the latest such volume as `reported_ml`, on the order and among the
unread blanks, even if the sampler later agrees. The recorded volume, `filtered_ml`, still decides
everything, so look at `reported_ml` before judging a blank clean.

## Known limits
- A closing blank can rest after its first clog, since clogged samples just before it count toward
  `max_repeats`. The sampler can't be cleaned in the meantime.
- No sampler is on the reload list for being silent, or for `blank_owed` while its blank is unconfirmed.
  Staff have to look at each sampler's `checked_in_at`.
- `confirm` names no cartridge, so after a restore from backup an order may have to be confirmed by hand.
- An order that was never started is a clog if a reload took its cartridge out of the sampler. The sampler
  can no longer list that cartridge to give it back, so it counts as used.
- A blank on a set-aside cartridge can verify samples, and only the orders show `set_aside`. The list of
  unread blanks doesn't, so look at a blank's order before judging it clean.

## What's proved, and what's only tested
A proof covers every input, and a test covers only the cases that it tries. `stet prove` checks the
proofs, and `stet test --scripts` runs the tests. These are the main things that are **proved** of the
service's records:
- No cartridge is in two orders that ran or are unconfirmed, and an unconfirmed order keeps its cartridge.
- No order but a closing blank takes a sampler's last free cartridge.
- A study's figures are worked out exactly, so samples between a failed blank and the previous clean one
  don't count.
- The step that picks a sampler's next order chooses a new sample only where the study has a gap, and
  never in unknown water or in quarantine.
- A full blank lies between a cleaning and every full sample of that sampler's.
- A recorded volume, cleaning or acceptance never changes.

Who may change what is **checked on every change**, and mostly isn't proved. Reading requests, showing
replies, the reload list, when a sampler rests or repeats a clog, sign-in, requests that race and
surviving crashes are **only tested**. The rest of this page gives the exact statements.

### What the proofs assume
The proofs are about what the service has on record. A volume that staff enter by hand is taken as true.
If a run isn't on record, as after a restore from backup, its cartridge can be loaded and ordered again
unless a report sets it aside.

They assume that the store's library works as it says. Some also rest on facts about all the data together
(`State.is_valid`), such as that orders are numbered in turn. Those are proved of a new store and of every
change, but aren't checked of data that an older build saved.

The lists below use these words:
- An order is *given back*, or `skipped`, if its sampler reports 0 ml and still lists the cartridge.
- A cartridge is *set aside* if its sampler gives an order back, and later reports water for that order,
  or if a report names it as described above.
- A cartridge is *free* if it's in its sampler, isn't set aside, and no order has used or reserved it.
- An order that's more than a minute ahead of the clock counts as made long ago. A check-in gets the time
  from the store, where it stands still through a step back of up to a minute.
- A full sample is *unchecked* until a full blank follows it.
- A sampler is *closing* while it's closed. After the reload it's still closing whenever it owes a blank,
  until its next sample is ordered.

### What's proved
These are proved for every route:
- No cartridge is in two orders that ran or are unconfirmed, or loaded in two samplers. A new order
  takes a free cartridge from its own sampler.
- Only a sampler sets a cartridge aside, and nothing undoes that.
- An order is never removed or given another cartridge, and its outcome is recorded only once. Only its
  own sampler can give it back.
- A recorded volume never changes. Only the order's own sampler sets or replaces its `reported_ml`, and
  nothing removes it.
- An acceptance is never lost.
- No order but a closing blank takes a sampler's last free cartridge.
- Staff can't put a sampler in the position of owing a blank with no free cartridge. Only its own
  check-in can, or another sampler setting the cartridge aside. A cartridge that the blank has already
  reserved isn't covered: confirming that order by hand spends it, even at 0 ml.
- A sampler's orders are numbered from 1, and only its last can be unconfirmed.
- Only a blank that ran has a verdict, and only a full one is clean.
- No sample or repeat is ordered for a sampler in quarantine, and a quarantine ends only if a verdict
  is given or replaced.
- A cleaning is recorded only after all of its sampler's orders, with none unconfirmed and no blank
  owed. It's never changed or lost.
- A full blank lies between a cleaning and every full sample of that sampler's, before it or after it.
  That includes accepted ones.
- No study or sampler is removed, and a sampler stays in its study.

These are proved of a check-in, from the request as it was read to the answer before it's written as JSON:
- A report that names a cartridge other than its order's changes no order.
- Any other report on an unconfirmed order is saved as it's sent, or gives the order back. On an order
  that ran, a different volume is kept as `reported_ml`. Nothing else about an order changes.
- A sampler is only told to run its own unconfirmed order, as it's stored, on a cartridge that it has
  just listed. If that's a sample, it's on record under this check-in's tide and salinity, neither
  is a bad reading, and the sampler isn't in quarantine.
- A cartridge is set aside exactly when a report calls for that, as defined above. No sampler is told to
  run a cartridge that any sampler has set aside.
- Once a sampler reports water through a named cartridge of its latest reload, that cartridge has run or
  is set aside. So no new order takes it, in that check-in or later.
- A check-in makes one order at most, which the same check-in can't confirm if it's sent again.

These are proved of the step in a check-in that picks the next order, from the stored data:
- A new sample is ordered only in a gap: a target whose `counted` plus `on_order` is less than it needs.
- A sampler that's closing is told to start no sample, and any new order is a closing blank.
- A sampler with work to do is told to wait only with `resting` or `report_too_early`. It has work if:
  - it has two free cartridges, isn't closing, and is due an opening blank;
  - it has two free cartridges, isn't closing or in quarantine, and its water is in a gap; or
  - it has unchecked samples and a free cartridge, and is closing, in quarantine or down to that one.

The step that accepts a sample is proved to refuse exactly when the cartridge has no order, or for a
reason in the table under "Accepting a short sample". Otherwise it marks that order as accepted, and
changes nothing else of any order.

These are proved of a study's coverage, from the stored data to the figures:
- It takes in all of the study's samplers and no others, each with all of its orders in order.
- A band has its lower bound and not its upper one, and no water falls in two targets.
- `struck` is exactly a target's struck samples. They're in no other figure, so the next two points
  leave them out.
- `counted` is exactly a target's full samples, less those between a failed blank and the previous
  clean one, which are `contaminated`. `clogged`, `on_order`, `shortfall` and `is_covered` are exact too.
  So an accepted sample counts once at most, and is never under `clogged`, and no unconfirmed sample is
  `on_order` with more than 12 hours and a minute left.
- `verified` is exactly the full samples that a clean blank follows, with no failed or unread full blank
  in between. They all count, and go on counting unless they're struck, a verdict is replaced, a clogged
  blank in between fails, or a new design leaves their water out.

These are proved of the planner, the function that chooses a sampler's next order, for whatever orders,
cartridges and readings it's given:
- A sampler with unchecked samples that's closing, in quarantine or down to one cartridge is told to take
  its closing blank, unless it has none, has an order to confirm, reported too early, or is resting after
  a blank that clogged or was given back.
- With the same exceptions, one that's due an opening blank is told to take it, if it has two cartridges
  and no unchecked samples, and isn't closing.
- After five orders in a row are given back, the next comes at least an hour after the last was made,
  unless it's a blank that follows a sample.
- A sampler is `resting` only in that hour, or within `rest_minutes` of being given an order that it ran.
  Whatever the clock says, the rest has no more left to run than its own length and a minute.
- A sample is sent again only within 12 hours, in the same water, while the gap is still there and
  the sampler is open and has another cartridge.

A sampler's `quarantine`, and whether an unread blank `would_release` it, are proved to be worked out
correctly from whatever orders and cleanings it has.

### What isn't proved
Every change is checked to see that only scientists change studies, verdicts and strikes or accept a
sample, that only a full sample is struck, that only staff record a cleaning, and that a sampler changes
only its own rows.

These are only tested:
- That a sampler does rest between samples; when it repeats a clog or takes a blank before its last; how
  much it's asked to filter; and that an order which is still wanted is sent again.
- That a reload is refused if it has a cartridge that was set aside.
- That a closed sampler is still closing after its reload, so that the reload doesn't cancel its blank.
- How a salinity is read and cut, which readings are bad, which entries of `remaining` are ignored, and
  when the reason to wait is `no_reading` or `quarantined`.
- That staff's valid requests are accepted and saved as they're sent, why others are refused, and
  that no route that writes ignores a body.
- That a check-in saves its report before it picks the next order, and that no other route makes one.
- Which error a refused acceptance gets, and that it saves nothing.
- A cleaning's time and name, and that a second in a row changes nothing.
- Receipts, the reload list, which blanks are listed as unread and in what order, and what the routes
  show, including their use of the figures and answers above.
- Sign-in, requests that race, and surviving crashes.

src/season.tests plays random seasons with two studies and three samplers, and holds the replies to a
plain model in src/logbook.tests. They have rests, lost replies, restarts, new designs, verdicts,
acceptances, strikes, cleanings, bad readings, reports that fit no order, orders that are confirmed by
hand, reloads just after a close, retired samplers, cartridges that move and a clock that jumps.

Each check-in recounts its study. With 200 targets, 8,000 orders and 1,000 cartridges in a sampler, one
took about 7 ms.
