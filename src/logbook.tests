// What happened in a field season, and what SPEC.md and NOTES.md say follows from it. It's the
// slow, plain model that season.tests holds the server to, so it calls none of the service's code.
import json { Json }
import ./lab { Device }

pub data Water { tide: Text, salinity: Int }
pub data Target { tide: Text, salinity_from: Int, salinity_below: Int, needed: Int }

pub data Design is Json {
  targets: List<Target>,
  volume_ml: Int,
  samples_per_blank: Int,
  max_repeats: Int,
  rest_minutes: Int,
}

pub fn Design.target_of(self, water: Water) -> Int? {
  @targets.find_where(target => {
    target.tide == water.tide and target.salinity_from <= water.salinity < target.salinity_below
  })
}

// What the service has been told of an order.
pub type Status = unconfirmed | skipped | clogged | full

pub data Entry {
  cartridge: Text,
  is_blank: Bool,
  asked_ml: Int,
  water: Water,
  ordered_at: Moment,
  filtered_ml: Int? = none,  // what really went through it, if it ran
  status: Status = :unconfirmed,
  verdict: Text = "",
}

pub data Site { device: Device, study: Text, log: List<Entry> = [], is_closed: Bool = false }

fn Site.is_between_clean_and_failed(self, at: Int) -> Bool {
  any failed in at + 1..@log.size {
    @log[failed].verdict == "failed" and @log[at..failed].all(entry => entry.verdict != "clean")
  }
}

fn Site.is_verified(self, at: Int) -> Bool {
  deciding = @log[at + 1..].first_where(entry => {
    entry.is_blank and (entry.status == :full or entry.verdict != "")
  })

  deciding is some(blank) and blank.verdict == "clean"
}

pub data Tally is Json {
  counted: Int = 0,
  verified: Int = 0,
  contaminated: Int = 0,
  clogged: Int = 0,
  on_order: Int = 0,
}

pub data Logbook { designs: Map<Text, Design> = Map(), sites: List<Site> = [] }

pub fn Logbook.tally(self, study: Str, target: Int) -> Tally {
  var tally = Tally {}
  for site in @sites {
    for at, entry in site.log {
      if site.study != study or entry.is_blank { continue }
      if @designs[study].target_of(entry.water) != target { continue }
      match entry.status {
        :unconfirmed => if Clock.now() < entry.ordered_at + 12h { tally.on_order += 1 }
        :skipped => {}
        :clogged => tally.clogged += 1
        :full if site.is_between_clean_and_failed(at) => tally.contaminated += 1
        :full => {
          tally.counted += 1
          if site.is_verified(at) { tally.verified += 1 }
        }
      }
    }
  }

  tally
}

// How many more samples of this water may be ordered. It's negative if there are too many.
pub fn Logbook.room(self, study: Str, water: Water) -> Int {
  target = @designs[study].target_of(water) else return 0
  tally = @tally(study, target)
  @designs[study].targets[target].needed - tally.counted - tally.on_order
}
