# Water Sampler Cartridge Planner

An HTTP service that tells unattended water samplers when to spend their few filters. Scientists say
how many samples a study needs at each tide and salinity. Samplers check in, and are told to take a
sample, repeat a clog, run a blank or wait. Technicians get a reload list, and scientists see what's
still uncovered once contaminated samples are left out.

## Running it

    stet build
    export SCIENTIST_TOKENS=ann:[REDACTED]
    export TECHNICIAN_TOKENS=tom:[REDACTED]
    tmp/main

Each of those settings is a comma-separated list of `name:token`. The server listens on `HOST` and
`PORT` (127.0.0.1:8080), and keeps its data in the folder `DATA` (data/). In another shell:

    url=127.0.0.1:8080
    ann='Authorization: Bearer [REDACTED]'
    tom='Authorization: Bearer [REDACTED]'

    curl $url/studies -H "$ann" --json '{"name": "eels", "design": {
      "volume_ml": 2000, "samples_per_blank": 4,
      "targets": [{"tide": "ebb", "salinity_from": 0, "salinity_below": 5, "needed": 3}]}}'

    # The reply has the sampler's key, which is shown only this once.
    key=$(curl $url/samplers -H "$tom" --json '{"name": "pier", "study": "eels", "capacity": 12}' |
      sed 's/.*"key":"\([^"]*\)".*/\1/')
    curl -X PUT $url/samplers/pier/cartridges -H "$tom" --json '{"cartridges": ["c1", "c2"]}'

    # It's told to sample with c1, then to take its closing blank with c2, and then to wait.
    check_in() { curl $url/samplers/pier/check-ins -H "Authorization: Bearer $key" --json "$1"; }
    check_in '{"tide": "ebb", "salinity": 2.5, "remaining": ["c1", "c2"]}'
    check_in '{"tide": "ebb", "salinity": 2.4, "remaining": ["c2"], "report": {"order": 1, "volume_ml": 2000}}'
    check_in '{"tide": "low", "salinity": 2.1, "remaining": [], "report": {"order": 2, "volume_ml": 2000}}'

    # The blank fails, so the sample stops counting.
    curl -X PUT $url/cartridges/c2/verdict -H "$ann" --json '{"verdict": "failed"}'
    curl $url/studies/eels/coverage -H "$ann"
    curl $url/reloads -H "$tom"

## Routes
Staff means scientists and technicians. Names and cartridge labels are 1 to 64 of `a-z 0-9 - _`. An
error is `{"error": code, "message": …}`, with a `field` if it's about one.

| Route | Who | What it does |
|-|-|-|
| `POST /studies` | scientist | Creates a study from `name` and `design` |
| `PUT /studies/:study/design` | scientist | Replaces the design |
| `PUT /cartridges/:label/verdict` | scientist | Records a blank's `verdict`, `clean` or `failed` |
| `GET /studies`, `/studies/:study` | staff | Lists the studies, or shows one |
| `GET /studies/:study/coverage` | staff | Shows the `uncovered` and `covered` targets |
| `POST /samplers` | staff | Registers a sampler from `name`, `study` and `capacity` (2 to 1,000) |
| `GET /samplers`, `/samplers/:sampler` | staff | Lists the samplers, or shows one |
| `PUT /samplers/:sampler/cartridges` | staff | Reloads it. `cartridges` is all the unused ones now in it |
| `POST /samplers/:sampler/close` | staff | Has it take its closing blank, and stop until it's reloaded |
| `POST`, `DELETE /samplers/:sampler/key` | staff | Replaces its key, or revokes it to retire the sampler |
| `GET /samplers/:sampler/orders` | staff | Lists its orders. Takes `limit`, and the last page's `next` as `from` |
| `PUT /samplers/:sampler/orders/:number/volume` | staff | Confirms an order by hand, with `volume_ml` |
| `GET /cartridges/:label` | staff | Shows the order that used or reserved a cartridge |
| `GET /reloads` | staff | Lists the samplers to visit, why, and how many cartridges to `bring` |
| `POST /samplers/:sampler/check-ins` | that sampler | See below |
| `GET /healthz` | anyone | Says that the server is up |

A **design** has:
- `targets`: up to 200 that don't overlap. Each has a `tide` (`low`, `flood`, `high` or `ebb`),
  `salinity_from`, `salinity_below` and the number of samples `needed`. Salinity is 0 to 100, with at
  most three decimal places.
- `volume_ml`: what each sample and blank should filter. Anything less is a clog.
- `samples_per_blank`: how many full samples a sampler takes between blanks.
- `rest_minutes` (60): the time from a sampler's last order that ran to its next sample.
- `max_repeats` (2): how many clogs in a row are repeated without that rest.

## What a sampler has to do
It checks in with `tide`, `salinity`, and `remaining`, the labels of the cartridges that it hasn't
started on. When an order is finished it adds a `report`, and sends that until it gets a reply. Any
check-in is safe to send again. The reply's `next.action` is one of:

| Action | What to do |
|-|-|
| `run` | Start `order` now: filter `volume_ml` through `cartridge`. The `purpose` is `sample` or `repeat` for estuary water, and `blank` or `closing_blank` for clean water |
| `confirm` | Don't start `order`, but report it. If it was never started, report 0 ml and keep its cartridge in `remaining`, which gives the cartridge back |
| `wait` | Nothing. The `reason` is `no_gap`, `resting`, `last_cartridge_kept`, `closed`, `empty` or `report_too_early` |

A report's `receipt` is `recorded`, `already_recorded`, `contradicts_record` or `unknown_order`. Only
the first saves it, and none is a reason to send it again. A check-in that reports the number which
the next order would get is told to wait, with `report_too_early`. The next one goes on as usual.

## What's proved, and what isn't
Proved for every route, assuming that the store's library works as it says:
- A new order's cartridge isn't used or reserved by any other order.
- An order is never removed or given another cartridge, and its outcome is recorded only once.
- A new sample order leaves the sampler a free cartridge for its closing blank.

Proved of the calculations, for whatever orders and cartridges they're given:
- A target's count is exactly its full samples, less those between a failed blank and the previous
  clean one. No water falls in two targets.
- Nothing new is planned while the last order is unconfirmed.
- A sample is planned only where the count plus those on order is short. In such a gap, a sampler
  that's open and has two cartridges is never told to wait, except to rest.
- A sampler with unchecked samples that's closing or down to one cartridge is told to take its
  closing blank, unless it has none, has an order to confirm, or is resting after a clogged blank.

Checked on every change: only scientists change studies and verdicts, a sampler changes only its own
rows, only it can give a reserved cartridge back, and no cartridge is loaded in two samplers.

Only tested: gathering the stored rows for those calculations, and the replies; the bounds of a band,
and the tallies other than the count; rests, repeats and the blank interval; when an order is sent
again or counts as skipped; that a reload leaves a cartridge for the closing blank; the reload list;
sign-in; and surviving crashes. src/season.tests plays random seasons against the spec's rules.

Each check-in recounts its study. With 200 targets and 13,000 orders, one took about 10 ms.
