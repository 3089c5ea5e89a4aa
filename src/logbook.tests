// What happened in a field season, and what SPEC.md and NOTES.md say follows from it. It's the
// slow, plain model that season.tests holds the server to, so it calls none of the service's code.
import json { Json }
import ./lab { Device }

pub const capacity = 8  // of each sampler

pub data Water { tide: Text?, salinity: Int? }  // as the sampler sent it

pub fn Water.good_salinity(self) -> Int? {
  if @salinity is some(0..=100) { @salinity } else { none }
}

pub data Target { tide: Text, salinity_from: Int, salinity_below: Int, needed: Int }

pub data Design is Json {
  targets: List<Target>,
  volume_ml: Int,
  samples_per_blank: Int,
  max_repeats: Int,
  rest_minutes: Int,
}

pub fn Design.target_of(self, water: Water) -> Int? {
  (tide, salinity) = (try water.tide, try water.good_salinity())
  @targets.find_where(target => {
    target.tide == tide and target.salinity_from <= salinity < target.salinity_below
  })
}

// What the service has been told of an order.
pub type Status = unconfirmed | skipped | clogged | full

pub data Entry {
  cartridge: Text,
  is_blank: Bool,
  asked_ml: Int,
  water: Water,
  ordered_at: Moment,
  // What its sampler would report now. That's none until the sampler runs it, and the sampler may
  // change its story later. The other two volumes are the service's, under the same names.
  device_ml: Int? = none,
  filtered_ml: Int? = none,  // what the service was first told
  reported_ml: Int? = none,  // the latest other volume from its sampler, if it's on record as run
  status: Status = :unconfirmed,
  verdict: Text = "",
  is_struck: Bool = false,
  is_accepted: Bool = false,
}

// An order that's more than a minute ahead of the clock was made long ago.
pub fn Entry.age(self) -> Duration {
  if @ordered_at > Clock.now() + 1m { 1_000_000h } else { Clock.now() - @ordered_at }
}

// Notes a volume that the service is sent, and returns the receipt that it should give.
pub fn Entry.report(edit self, volume_ml: Int, is_listed: Bool) -> Text {
  if @filtered_ml is some(recorded) {
    if recorded == volume_ml { return "already_recorded" }
    if @status != :skipped { @reported_ml = volume_ml }
    return "contradicts_record"
  }

  @filtered_ml = volume_ml
  @status = if volume_ml >= @asked_ml {
    :full
  } else if volume_ml == 0 and is_listed {
    :skipped
  } else {
    :clogged
  }

  "recorded"
}

pub data Cleaning { after_order: Int, by: Text }

pub data Site {
  device: Device,
  study: Text,
  loaded: List<Text>,  // at its latest reload
  aboard: List<Text>,  // those of them that the service last heard were there
  log: List<Entry> = [],
  cleanings: List<Cleaning> = [],
  run_unordered: List<Text> = [],  // cartridges that it set aside by reports that fit no order
  is_closed: Bool = false,
  // whether it has had no order for a sample since it was closed
  is_idle_since_close: Bool = false,
  owes_closing_blank: Bool = false,  // whether it owes a blank for a sample from before that
  is_retired: Bool = false,
}

pub fn Site.open_order(self) -> read Entry? {
  @log.first_where(entry => entry.status == :unconfirmed)
}

// Whether it has filtered water through this cartridge for an order that it had given back.
fn Site.has_run_anyway(self, label: Str) -> Bool {
  @log.any(entry => {
    entry.cartridge == label and entry.status == :skipped and (entry.device_ml else 0) > 0
  })
}

// Counts the full samples since the last full blank, and the clogs since the last full run.
fn Site.streaks(self) -> (Int, Int) {
  var unchecked = 0, clogs = 0
  for entry in @log {
    if entry.status == :clogged { clogs += 1 }
    if entry.status == :full {
      (unchecked, clogs) = (if entry.is_blank { 0 } else { unchecked + 1 }, 0)
    }
  }

  (unchecked, clogs)
}

pub fn Site.owes_blank(self) -> Bool { @streaks().0 > 0 or @open_order()?.is_blank == false }

pub fn Site.is_quarantined(self) -> Bool {
  any at, blank in @log {
    blank.verdict == "failed" and @log[at..].all(later => later.verdict != "clean")
  }
}

fn Site.needs_opening_blank(self) -> Bool {
  @cleanings.any(cleaning => {
    not @log[cleaning.after_order..].any(entry => entry.is_blank and entry.status == :full)
  })
}

pub fn Site.quarantine(self) -> Text? {
  if not @is_quarantined() { return none }
  is_cleaned = @cleanings.any(cleaning => {
    @log[cleaning.after_order..].all(entry => entry.verdict != "failed")
  })

  if not is_cleaned { return "needs_cleaning" }
  if @needs_opening_blank() { "needs_blank" } else { "needs_verdict" }
}

fn Site.is_between_clean_and_failed(self, at: Int) -> Bool {
  any failed in at + 1..@log.size {
    @log[failed].verdict == "failed" and @log[at..failed].all(entry => entry.verdict != "clean")
  }
}

fn Site.is_verified(self, at: Int) -> Bool {
  deciding = @log[at + 1..].first_where(entry => {
    entry.is_blank and (entry.status == :full or entry.verdict != "")
  })

  deciding is some(blank) and blank.verdict == "clean"
}

// Only a full sample has one.
pub fn Site.cleanliness(self, at: Int) -> Text? {
  if @log[at].is_blank or @log[at].status != :full { return none }
  if @is_between_clean_and_failed(at) {
    "contaminated"
  } else if @is_verified(at) {
    "verified"
  } else {
    "unverified"
  }
}

pub data Tally is Json {
  counted: Int = 0,
  verified: Int = 0,
  contaminated: Int = 0,
  clogged: Int = 0,
  on_order: Int = 0,
  struck: Int = 0,
}

pub data Logbook { designs: Map<Text, Design> = Map(), sites: List<Site> = [] }

pub fn Logbook.tally(self, study: Str, target: Int) -> Tally {
  var tally = Tally {}
  for site in @sites {
    for at, entry in site.log {
      if site.study != study or entry.is_blank { continue }
      if @designs[study].target_of(entry.water) != target { continue }
      match entry.status {
        :unconfirmed => if entry.age() < 12h { tally.on_order += 1 }
        :skipped => {}
        :clogged => tally.clogged += 1
        :full if entry.is_struck => tally.struck += 1
        :full if site.is_between_clean_and_failed(at) => tally.contaminated += 1
        :full => {
          tally.counted += 1
          if site.is_verified(at) { tally.verified += 1 }
        }
      }
    }
  }

  tally
}

// How many more samples of this water may be ordered. It's negative if there are too many.
pub fn Logbook.room(self, study: Str, water: Water) -> Int {
  target = @designs[study].target_of(water) else return 0
  tally = @tally(study, target)
  @designs[study].targets[target].needed - tally.counted - tally.on_order
}

fn Logbook.is_covered(self, study: Str) -> Bool {
  every at, target in @designs[study].targets { @tally(study, at).counted >= target.needed }
}

pub fn Logbook.is_taken(self, label: Str) -> Bool {
  @sites.any(site => site.log.any(entry => entry.cartridge == label and entry.status != :skipped))
}

pub fn Logbook.is_set_aside(self, label: Str) -> Bool {
  @sites.any(site => site.has_run_anyway(label) or site.run_unordered.has(label))
}

pub data Report { order: Int, volume_ml: Int, cartridge: Text? }

// Notes what a sampler lists and reports, and returns the receipt that it should get.
pub fn Logbook.note_check_in(edit self, at: Int, report: Report?) -> Text? {
  receipt = if report is some(sent) { some(@note_report(at, sent)) } else { none }
  edit site = @sites[at]
  if not site.owes_blank() { site.owes_closing_blank = false }
  site.aboard = site.loaded.filter(label => site.device.remaining.has(label))
  receipt
}

fn Logbook.note_report(edit self, at: Int, report: Report) -> Text {
  ordered = @sites[at].log.get(report.order - 1)?.cartridge
  if report.cartridge is some(label) and ordered != label {
    receipt = if ordered is none { "unknown_order" } else { "contradicts_record" }
    @note_stray_report(at, label, report.volume_ml)
    return receipt
  }

  edit site = @sites[at]
  edit entry = site.log.get(report.order - 1) else return "unknown_order"
  entry.report(report.volume_ml, is_listed: site.device.remaining.has(entry.cartridge))
}

// Notes a report whose number has no order, or one with another cartridge than it names.
fn Logbook.note_stray_report(edit self, at: Int, label: Str, volume_ml: Int) {
  has_run = @sites.any(site => site.log.any(entry => {
    entry.cartridge == label and entry.status is :clogged | :full
  }))

  if volume_ml > 0 and @sites[at].loaded.has(label) and not has_run {
    @sites[at].run_unordered.push(label)
  }
}

pub fn Logbook.free(self, site: Site) -> List<Text> {
  site.aboard.filter(label => not @is_taken(label) and not @is_set_aside(label))
}

// What a sampler should be told, once its check-in is in the log: an order's purpose, the reason
// for a wait, "again" for the order that it has already, or "confirm".
pub fn Logbook.next_for(self, site: Site, water: Water, reported: Int?) -> Text {
  design = @designs[site.study]
  free = @free(site).size
  if site.open_order() is some(open) {
    is_still_needed = free > 0
      and not site.is_closed
      and not site.owes_closing_blank
      and not site.is_quarantined()
      and open.age() < 12h
      and design.target_of(water) is not none
      and water == open.water
      and @room(site.study, water) >= 0
    can_run = site.device.remaining.has(open.cartridge) and not @is_set_aside(open.cartridge)
    return if can_run and (open.is_blank or is_still_needed) { "again" } else { "confirm" }
  }

  if reported == site.log.size + 1 { return "report_too_early" }
  if free == 0 { return "empty" }

  (unchecked, clogs) = site.streaks()
  latest = site.log.last_where(entry => entry.status != :skipped)
  is_resting = latest is some(run) and run.age() < 1m * design.rest_minutes
  may_repeat = 0 < clogs <= design.max_repeats
  has_blank_clogged = clogs > 0 and latest?.is_blank == true
  skips = site.log.size - 1 - (site.log.find_last_where(entry => entry.status != :skipped) else -1)
  is_jammed = skips >= 5 and site.log.last() is some(last) and last.age() < 1h
  is_blank_put_off = (has_blank_clogged and is_resting and not may_repeat)
    or (is_jammed and site.log.last()?.is_blank == true)
  is_ending = site.is_closed or site.owes_closing_blank or site.is_quarantined() or free == 1
  if unchecked >= design.samples_per_blank
      or (unchecked > 0 and (is_ending or has_blank_clogged or @is_covered(site.study))) {
    if is_blank_put_off { return "resting" }
    return if is_ending { "closing_blank" } else { "blank" }
  }

  if site.is_closed { return "closed" }
  if free == 1 { return "last_cartridge_kept" }
  if site.needs_opening_blank() {
    return if is_blank_put_off { "resting" } else { "opening_blank" }
  }

  if site.is_quarantined() { return "quarantined" }
  if water.tide is none or water.good_salinity() is none { return "no_reading" }
  if @room(site.study, water) <= 0 { return "no_gap" }
  if is_jammed { return "resting" }
  if may_repeat
      and latest is some(clog)
      and not clog.is_blank
      and design.target_of(clog.water) == design.target_of(water) {
    return "repeat"
  }

  if is_resting { "resting" } else { "sample" }
}

// The error that a reload with these cartridges should get, if any.
pub fn Logbook.refusal_of(self, at: Int, labels: [Text]) -> Text? {
  for label in labels {
    if @is_set_aside(label) { return "cartridge_used" }
    for holder, site in @sites {
      for entry in site.log {
        if entry.cartridge != label or entry.status == :skipped { continue }
        if entry.status != :unconfirmed { return "cartridge_used" }
        if holder != at { return "cartridge_reserved" }
      }
    }

    for holder, site in @sites {
      if holder != at and site.loaded.has(label) { return "cartridge_elsewhere" }
    }
  }

  if @sites[at].owes_blank() and labels.all(label => @is_taken(label)) {
    "blank_owed"
  } else {
    none
  }
}

// The error that accepting this order should get, if any.
pub fn Logbook.refusal_to_accept(self, site: Site, index: Int) -> Text? {
  entry = site.log[index]
  if entry.is_accepted { return none }
  if entry.is_blank or not (entry.filtered_ml is some(ml) and 1 <= ml < entry.asked_ml) {
    return "not_a_short_sample"
  }

  // Walk on from it until a full blank, which has to come before any cleaning.
  for at in index..site.log.size {
    if site.log[at].is_blank and site.log[at].status == :full { return none }
    if site.cleanings.any(cleaning => cleaning.after_order == at + 1) {
      return "cleaned_before_blank"
    }
  }

  if @free(site).is_empty() and not site.owes_blank() { "blank_owed" } else { none }
}

pub data Reload {
  sampler: Text,
  study: Text,
  reason: Text,
  free: Int,
  bring: Int,
  owes_blank: Bool,
}

pub Reload is Json { free as "ready" }

// The most urgent comes first.
const reasons: [Str] = ["blank_owed", "needs_cleaning", "out", "closed", "low"]

fn Logbook.needs_visit_for(self, site: Site, reason: Str) -> Bool {
  free = @free(site).size
  match reason {
    "blank_owed" => free == 0 and site.owes_blank() and site.open_order()?.is_blank != true
    "needs_cleaning" => site.quarantine() == "needs_cleaning"
    "out" => free < 2 and not @is_covered(site.study)
    "closed" => site.is_closed and not @is_covered(site.study)
    else => 4 * free <= capacity and not @is_covered(site.study)
  }
}

pub fn Logbook.reloads(self) -> List<Reload> {
  var reloads = List<Reload>()
  for site in @sites {
    if site.is_retired { continue }
    reason = reasons.first_where(reason => @needs_visit_for(site, reason)) else continue
    free = @free(site)
    unused = site.aboard.count(label => {
      free.has(label) or (site.open_order()?.cartridge == label and not @is_set_aside(label))
    })

    reloads.push(Reload {
      sampler: site.device.name,
      study: site.study,
      reason,
      free: free.size,
      bring: capacity - unused,
      owes_blank: site.owes_blank(),
    })
  }

  reloads.sorted_by(reload => (reasons.find(reload.reason) else 0, reload.free))
}

pub data UnreadBlank is Json {
  sampler: Text,
  order: Int,
  cartridge: Text,
  would_release: Bool,
  reported_ml: Int?,
}

pub fn Logbook.unread_blanks(self, study: Str) -> List<UnreadBlank> {
  var blanks = List<UnreadBlank>()
  for site in @sites {
    for at, entry in site.log {
      if site.study != study or not entry.is_blank { continue }
      if entry.status != :full or entry.verdict != "" { continue }
      var if_clean = copy site
      if_clean.log[at].verdict = "clean"
      blanks.push(UnreadBlank {
        sampler: site.device.name,
        order: at + 1,
        cartridge: entry.cartridge,
        would_release: site.is_quarantined() and not if_clean.is_quarantined(),
        reported_ml: entry.reported_ml,
      })
    }
  }

  blanks.sorted_by(blank => (not blank.would_release, blank.sampler[..], blank.order))
}
