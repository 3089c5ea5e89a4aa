// Plays a random field season against the server, with lost replies, clogs, vanished cartridges,
// late verdicts, new designs, a clock that jumps and all that a technician may do. It notes what
// happened in a logbook, and checks the server's replies against that.
import json { Json }
import sim
import server/scenarios { Reply, day, kill, move_clock, start, wait }
import ./lab { scientist, technician }
import ./logbook {
  Cleaning, Design, Entry, Logbook, Reload, Report, Site, Tally, Target, UnreadBlank, Water,
  capacity,
}

// The last falls in no target. A design may put the first two in one target, or on either side of
// the bound between two.
const waters: List<Water> = [
  Water { tide: "ebb", salinity: 4 },
  Water { tide: "ebb", salinity: 5 },
  Water { tide: "flood", salinity: 4 },
  Water { tide: "low", salinity: 4 },
]

// Either probe may fail, at any check-in.
fn random_water() -> Water {
  var water = copy waters[Sim.below(4)]
  bad_salinities: List<Int?> = [none, -1, 101]
  if Sim.below(10) == 0 { water.salinity = bad_salinities[Sim.below(3)] }
  if Sim.below(20) == 0 { water.tide = none }
  water
}

fn random_design() -> Design {
  bound = 4 + Sim.below(3)
  Design {
    targets: [("ebb", 0, bound), ("ebb", bound, 9), ("flood", 0, 5)].map(((tide, from, below)) => {
      Target {
        tide,
        salinity_from: from,
        salinity_below: below,
        needed: [0, 1, 4, 8][Sim.below(4)],
      }
    }),
    volume_ml: [500, 1000][Sim.below(2)],
    samples_per_blank: 1 + Sim.below(3),
    max_repeats: Sim.below(3),
    rest_minutes: [0, 0, 20, 60][Sim.below(4)],
  }
}

data Season { book: Logbook = Logbook {}, spent: Set<Text> = Set(), labels_made: Int = 0 }

// Puts a check-in's reply as `Logbook.next_for` does.
fn gist(reply: Reply, latest_order: Int) -> Text {
  match reply.text_at("next.action") {
    "run" if reply.int_at("next.order") == latest_order => "again"
    "run" if reply.int_at("next.order") == latest_order + 1 => reply.text_at("next.purpose")
    "confirm" if reply.int_at("next.order") == latest_order => "confirm"
    "wait" => reply.text_at("next.reason")
    else => lab.told(reply)
  }
}

// The sampler checks in, and does as it's told. `must_report` names an order that it has to report.
fn Season.check_in(edit self, at: Int, water: Water, must_report: Int? = none) {
  latest = @book.sites[at].log.size
  if @book.sites[at].is_retired {
    expect @book.sites[at].device.check_in((latest, 0)).status() == 401
    return
  }

  var report = if must_report is some(number) {
    some(@report_of(at, number))
  } else {
    @random_report(at)
  }

  var reply = @send_check_in(at, water, report)
  if reply.text_at("next.action") == "confirm" {
    expect must_report != latest
    report = @report_of(at, latest)
    reply = @send_check_in(at, water, report)
    expect reply.text_at("next.action") != "confirm"
  }

  if reply.text_at("next.action") == "run" {
    @take_order(at, water, reply)
  } else if report?.order != latest + 1 {
    @check_idle(at, water)
  }
}

// This is usually the report of the latest order, if the sampler has run that.
fn Season.random_report(edit self, at: Int) -> Report? {
  if Sim.below(8) == 0 { return @stray_report(at) }
  log = @book.sites[at].log
  if log.last()?.device_ml is none { none } else { @report_of(at, log.size) }
}

// It names the cartridge half of the time.
fn Season.report_of(self, at: Int, number: Int) -> Report {
  entry = @book.sites[at].log[number - 1]
  Report {
    order: number,
    volume_ml: entry.device_ml else 0,
    cartridge: if Sim.below(2) == 0 { entry.cartridge } else { none },
  }
}

// Makes up a report that fits no order, as after a restore or a run of the wrong cartridge. If it
// has water through one of the sampler's own, that one is really spent.
fn Season.stray_report(edit self, at: Int) -> Report {
  site = @book.sites[at]
  (number, volume_ml) = (site.log.size + 2 - Sim.below(5), [0, 1, 1000][Sim.below(3)])
  ordered = site.log.get(number - 1)?.cartridge
  owner = if Sim.below(4) == 0 { Sim.below(3) } else { at }
  others = @book.sites[owner].loaded.filter(label => label != ordered)
  label = others.get(Sim.below(others.size + 1)) else "gone"
  if volume_ml > 0 and site.loaded.has(label) { @spent.add(label) }
  Report { order: number, volume_ml, cartridge: label }
}

// Sends one check-in to both the logbook and the service, and expects the same answer from each.
fn Season.send_check_in(edit self, at: Int, water: Water, report: Report?) -> Reply {
  receipt = @book.note_check_in(at, report)
  site = @book.sites[at]
  numbers = report.map(sent => (sent.order, sent.volume_ml))
  reply = site.device.check_in(numbers, water.tide, water.salinity, report?.cartridge)
  if receipt is some(expected) { expect reply.text_at("receipt") == expected }
  expect gist(reply, site.log.size) == @book.next_for(site, water, report?.order)
  reply
}

// Checks the order in this reply, which may be new or sent again, and usually runs it.
fn Season.take_order(edit self, at: Int, water: Water, reply: Reply) {
  number = reply.int_at("next.order")
  if number > @book.sites[at].log.size {
    @note_order(at, Entry {
      cartridge: reply.text_at("next.cartridge"),
      is_blank: reply.text_at("next.purpose").ends_with("blank"),
      asked_ml: @book.designs[@book.sites[at].study].volume_ml,
      water,
      ordered_at: Clock.now(),
    })
  }

  site = @book.sites[at]
  entry = site.log[number - 1]
  expect entry.is_blank or not site.owes_closing_blank
  expect entry.is_blank or not site.is_quarantined()
  expect entry.cartridge == reply.text_at("next.cartridge")
  expect entry.asked_ml == reply.int_at("next.volume_ml")
  if Sim.below(4) > 0 { @run(at, number, water) }  // Otherwise the reply is lost.
}

fn Season.note_order(edit self, at: Int, take entry: Entry) {
  site = @book.sites[at]
  expect site.log.all(earlier => earlier.status != :unconfirmed)
  if not entry.is_blank {
    expect @book.room(site.study, entry.water) > 0 and not site.is_closed
    @book.sites[at].is_idle_since_close = false
  }

  @book.sites[at].log.push(entry)
}

fn Season.run(edit self, at: Int, number: Int, water: Water) {
  edit site = @book.sites[at]
  edit entry = site.log[number - 1]
  expect site.device.remaining.has(entry.cartridge) and not @spent.has(entry.cartridge)
  @spent.add(entry.cartridge)
  site.device.remaining.retain(label => label != entry.cartridge)
  full = entry.asked_ml
  entry.device_ml = [full, full, full, full + 1, full - 1, 0][Sim.below(6)]
  if not entry.is_blank {
    expect entry.water == water
    expect site.device.remaining.any(label => not @spent.has(label))
  }
}

// A sampler says that it ran an order which it gave back. By then the cartridge may be in another
// sampler, with an order on it. It may go on being listed, and somebody may try to load it again.
fn Season.run_anyway(edit self, at: Int) {
  index = @book.sites[at].log.find_last_where(entry => entry.status == :skipped) else return
  label = @book.sites[at].log[index].cartridge
  holder = Sim.below(3)
  if holder != at and not @spent.has(label) {
    @hand_over(label, at, holder)
    if Sim.below(2) == 0 { @check_in(holder, random_water()) }
  }

  edit site = @book.sites[at]
  if site.is_retired or @spent.has(label) { return }

  @spent.add(label)
  site.log[index].device_ml = [1, 1000][Sim.below(2)]
  if Sim.below(2) == 0 { site.device.remaining.retain(own => own != label) }
  @check_in(at, random_water(), must_report: index + 1)
  if Sim.below(2) == 0 { @load(Sim.below(3), [label]) }
}

// A sampler may not idle in a gap that it could fill, or end without its blank, unless it's too
// soon after its last run or it keeps giving orders back. This doesn't rely on `next_for`, which
// could share a mistake with the service.
fn Season.check_idle(self, at: Int, water: Water) {
  site = @book.sites[at]
  rest = 1m * @book.designs[site.study].rest_minutes
  if site.log.any(entry => entry.status != :skipped and entry.age() < rest) { return }

  if site.log.last_items(5).count(entry => entry.status == :skipped) == 5 { return }

  left = site.device.remaining.count(label => not @spent.has(label))
  is_stopped = site.is_closed or site.is_quarantined()
  expect is_stopped or left < 2 or @book.room(site.study, water) <= 0
  if left == 1 or (is_stopped and left > 0) {
    expect site.log.last_where(entry => entry.status == :full)?.is_blank != false
  }
}

fn Season.judge(edit self, at: Int) {
  for edit entry in @book.sites[at].log {
    if not entry.is_blank or entry.status == :skipped or Sim.below(2) == 0 { continue }
    verdict = ["clean", "failed"][Sim.below(2)]
    reply = lab.judge(entry.cartridge, verdict)
    if entry.status == :unconfirmed {
      expect reply.text_at("error") == "unconfirmed"
    } else if entry.status == :clogged and verdict == "clean" {
      expect reply.text_at("error") == "blank_clogged"
    } else {
      expect reply.status() == 204
      entry.verdict = verdict
    }
  }
}

// Anyone on the staff may try to accept any order. A technician may just have emptied the sampler.
fn Season.accept(edit self, at: Int) {
  if Sim.below(4) == 0 { @load(at, []) }
  for index in 0..@book.sites[at].log.size {
    entry = @book.sites[at].log[index]
    if entry.status == :skipped or Sim.below(2) > 0 { continue }
    if Sim.below(4) == 0 {
      expect technician().put("/cartridges/{entry.cartridge}/acceptance", "").status() == 403
    } else if @book.refusal_to_accept(@book.sites[at], index) is some(refusal) {
      expect lab.accept(entry.cartridge).text_at("error") == refusal
    } else {
      expect lab.accept(entry.cartridge).status() == 204
      edit site = @book.sites[at]
      (site.log[index].status, site.log[index].is_accepted) = (:full, true)
      site.owes_closing_blank = site.is_idle_since_close and site.owes_blank()
    }
  }
}

// Anyone on the staff may try to strike or restore any order.
fn Season.strike(edit self, at: Int) {
  for edit entry in @book.sites[at].log {
    if entry.status == :skipped or Sim.below(3) > 0 { continue }
    (is_struck, is_scientist) = (Sim.below(2) == 0, Sim.below(4) > 0)
    client = if is_scientist { scientist() } else { technician() }
    path = "/cartridges/{entry.cartridge}/strike"
    reply = if is_struck { client.put(path, "") } else { client.delete(path) }
    if not is_scientist {
      expect reply.status() == 403
    } else if entry.is_blank or entry.status != :full {
      expect reply.text_at("error") == "not_a_full_sample"
    } else {
      expect reply.status() == 204
      entry.is_struck = is_struck
    }
  }
}

fn Season.redesign(edit self, study: Str) {
  design = random_design()
  expect scientist().put("/studies/{study}/design", json.encode(design)).status() == 200
  @book.designs[study] = design
}

// The volume may be wrong, and the sampler may not have run the order at all.
fn Season.confirm_by_hand(edit self, at: Int) {
  edit site = @book.sites[at]
  number = site.log.size
  edit latest = site.log.last() else return
  volume_ml = [0, 1, latest.asked_ml][Sim.below(3)]
  is_open = latest.status == :unconfirmed
  reply = lab.confirm_by_hand(site.device.name, number, volume_ml)
  expect reply.status() == if is_open { 204 } else { 409 }
  if is_open {
    _ = latest.report(volume_ml, is_listed: false)
    @spent.add(latest.cartridge)
  }
}

// A sampler reports any of its orders that are on record as run, with any volume.
fn Season.report_again(edit self, at: Int) {
  index = Sim.below(@book.sites[at].log.size + 1)
  edit entry = @book.sites[at].log.get(index) else return
  if entry.status is :unconfirmed | :skipped { return }
  entry.device_ml = [0, 1, entry.asked_ml][Sim.below(3)]
  @check_in(at, random_water(), must_report: index + 1)
}

// The technician may not wait for the closing blank before reloading.
fn Season.close(edit self, at: Int) {
  edit site = @book.sites[at]
  lab.close(site.device.name)
  (site.is_closed, site.owes_closing_blank) = (true, site.owes_blank())
  site.is_idle_since_close = true
  if Sim.below(2) == 0 { @top_up(at) }
}

// Anyone on the staff may try this at any time.
fn Season.clean(edit self, at: Int) {
  edit site = @book.sites[at]
  (by, client) = if Sim.below(2) == 0 { ("ann", scientist()) } else { ("tom", technician()) }
  reply = client.post("/samplers/{site.device.name}/cleanings", "")
  if site.open_order() is not none {
    expect reply.text_at("error") == "unconfirmed"
  } else if site.owes_blank() {
    expect reply.text_at("error") == "blank_owed"
  } else {
    expect reply.status() == 200
    if site.cleanings.all(earlier => earlier.after_order < site.log.size) {
      site.cleanings.push(Cleaning { after_order: site.log.size, by })
    }
  }
}

fn Season.retire(edit self, at: Int) {
  edit site = @book.sites[at]
  expect technician().delete("/samplers/{site.device.name}/key").status() == 204
  site.is_retired = true
}

fn Season.replace_key(edit self, at: Int) {
  edit site = @book.sites[at]
  name = site.device.name
  site.device.client = lab.with_key(name, technician().post("/samplers/{name}/key", ""))
  site.is_retired = false
}

// If the service accepts these cartridges, they're put in the sampler, wherever they were.
fn Season.load(edit self, at: Int, labels: List<Text>) {
  reply = lab.load(@book.sites[at].device.name, labels.map(label => label[..]))
  if @book.refusal_of(at, labels) is some(refusal) {
    expect reply.text_at("error") == refusal
    return
  }

  expect reply.status() == 200
  for edit other in @book.sites {
    other.device.remaining.retain(label => not labels.has(label))
  }

  edit site = @book.sites[at]
  (site.loaded, site.aboard, site.device.remaining) = (labels, labels, labels)
  site.is_closed = false
}

fn Season.unspent(self, at: Int) -> List<Text> {
  @book.sites[at].device.remaining.filter(label => not @spent.has(label))
}

fn Season.top_up(edit self, at: Int) {
  var labels = @unspent(at)
  while labels.size < capacity {
    @labels_made += 1
    labels.push("new{@labels_made}")
  }

  @load(at, labels)
}

// Leaves a sampler one or two of its cartridges, or none.
fn Season.strip(edit self, at: Int) { @load(at, copy @unspent(at).first_items(Sim.below(3))) }

// Moves a cartridge that the giver has, or was last told to use.
fn Season.move(edit self, giver: Int, taker: Int) {
  from = @book.sites[giver]
  chosen: Text? = if Sim.below(2) == 0 {
    from.log.last()?.cartridge
  } else {
    from.device.remaining.first()
  }

  label = chosen else return
  if @book.sites[taker].log.any(entry => entry.cartridge == label and entry.device_ml is not none) {
    return
  }

  @hand_over(label, giver, taker)
}

// The taker's reload is tried both before and after the giver is reloaded without the cartridge.
fn Season.hand_over(edit self, label: Text, giver: Int, taker: Int) {
  kept = @unspent(taker).filter(own => own != label)
  with_it: List<Text> = [label] + kept.first_items(capacity - 1)
  @load(taker, with_it)
  @load(giver, @unspent(giver).filter(own => own != label))
  @load(taker, with_it)
}

data Needed { needed: Int }
data Cell { target: Needed, shortfall: Int, samples: Tally }
data Coverage is Json { is_covered: Bool, uncovered: List<Cell>, covered: List<Cell> }

fn Season.check_coverage(self, study: Str) {
  var expected = Coverage { is_covered: true, uncovered: [], covered: [] }
  for at, Target { needed, .. } in @book.designs[study].targets {
    samples = @book.tally(study, at)
    cell = Cell { target: Needed { needed }, shortfall: needed - samples.counted, samples }
    if cell.shortfall > 0 {
      expected.is_covered = false
      expected.uncovered.push(cell)
    } else {
      expected.covered.push(Cell { ..cell, shortfall: 0 })
    }
  }

  expect json.decode<Coverage>(scientist().get("/studies/{study}/coverage").body) == expected
}

data UnreadBlanks is Json { blanks: List<UnreadBlank> }

fn Season.check_unread_blanks(self, study: Str) {
  listed = scientist().get("/studies/{study}/unread-blanks")
  expect json.decode<UnreadBlanks>(listed.body).blanks == @book.unread_blanks(study)
}

data ReloadList is Json { reloads: List<Reload> }

data Shown is Json {
  ready: List<Text>,
  missing: List<Text>,
  unconfirmed_order: Int?,
  owes_blank: Bool,
  is_closing: Bool,
  is_retired: Bool,
  quarantine: Text?,
  cleanings: List<Cleaning>,
}

// Checks what a technician reads before a trip to this sampler.
fn Season.check_reloads(self, at: Int) {
  expect json.decode<ReloadList>(technician().get("/reloads").body).reloads == @book.reloads()

  site = @book.sites[at]
  free = @book.free(site)
  expect json.decode<Shown>(technician().get("/samplers/{site.device.name}").body) == Shown {
    ready: free,
    missing: site.loaded.filter(label => not free.has(label) and not @book.is_taken(label)),
    unconfirmed_order: site.open_order().map(_ => site.log.size),
    owes_blank: site.owes_blank(),
    is_closing: site.is_closed,
    is_retired: site.is_retired,
    quarantine: site.quarantine(),
    cleanings: site.cleanings,
  }
}

data Listed is Json {
  order: Int,
  cartridge: Text,
  tide: Text?,
  salinity: F64?,
  status: Text,
  filtered_ml: Int?,
  reported_ml: Int?,
  cleanliness: Text?,
  accepted: Bool?,
  struck: Bool = false,
  set_aside: Bool?,
}

data OrderPage is Json { orders: List<Listed> }

// Checks what a scientist reads of each of this sampler's filters.
fn Season.check_orders(self, at: Int) {
  site = @book.sites[at]
  page = scientist().get("/samplers/{site.device.name}/orders?limit=1000")
  listed = json.decode<OrderPage>(page.body).orders
  expect listed.size == site.log.size
  for index, entry in site.log {
    expect listed[index] == Listed {
      order: index + 1,
      cartridge: entry.cartridge,
      tide: entry.water.tide,
      salinity: entry.water.good_salinity().map(salinity => F64(salinity)),
      status: entry.status.name,
      filtered_ml: entry.filtered_ml,
      reported_ml: entry.reported_ml,
      cleanliness: site.cleanliness(index),
      accepted: if entry.is_accepted { true } else { none },
      struck: entry.is_struck,
      set_aside: if @book.is_set_aside(entry.cartridge) { true } else { none },
    }

    if entry.status == :skipped { continue }
    expect json.decode<Listed>(scientist().get("/cartridges/{entry.cartridge}").body)
      == listed[index]
  }
}

// The nearest order that ran in full on either side of a cleaning is a blank.
fn Season.check_cleanings(self, at: Int) {
  site = @book.sites[at]
  for cleaning in site.cleanings {
    before = site.log[..cleaning.after_order].last_where(entry => entry.status == :full)
    after = site.log[cleaning.after_order..].first_where(entry => entry.status == :full)
    expect before?.is_blank != false and after?.is_blank != false
  }
}

// What may happen next. A step's chance is its share of all the weights.
table Step        | weight: Int {
  check_in        | 37
  report_again    | 3
  run_anyway      | 3
  lose_cartridge  | 1
  top_up          | 4
  strip           | 1
  move_cartridge  | 2
  close           | 3
  clean           | 4
  confirm_by_hand | 2
  retire          | 1
  judge           | 5
  accept          | 4
  strike          | 3
  redesign        | 1
  wait_minutes    | 3
  wait_hours      | 1
  move_clock      | 3
  restart         | 1
}

fn random_step() -> Step {
  sim.one_of(Step.all.flat_map(step => List.filled(step.weight, step)))
}

fn Season.take_step(edit self, step: Step, at: Int) {
  match step {
    :check_in if @book.sites[at].is_retired and Sim.below(2) == 0 => @replace_key(at)
    :check_in => @check_in(at, random_water())
    :report_again => @report_again(at)
    :run_anyway => @run_anyway(at)
    :lose_cartridge => _ = @book.sites[at].device.remaining.pop()
    :top_up => @top_up(at)
    :strip => @strip(at)
    :move_cartridge => @move(at, (at + 1 + Sim.below(2)) % 3)
    :close => @close(at)
    :clean => @clean(at)
    :confirm_by_hand => @confirm_by_hand(at)
    :retire => @retire(at)
    :judge => @judge(at)
    :accept => @accept(at)
    :strike => @strike(at)
    :redesign => @redesign(@book.sites[at].study)
    :wait_minutes => wait(20m)
    :wait_hours => wait([5h, 7h][Sim.below(2)])
    :move_clock => move_clock([10m, 3h, 365 * day][Sim.below(3)] * [-1, 1][Sim.below(2)])
    :restart => {
      kill()
      start([])
    }
  }
}

pub fn play(steps: Int) {
  var season = Season {}
  for study in ["eels", "seals"] {
    season.book.designs[study] = random_design()
    lab.add_study(study, json.encode(season.book.designs[study]))
  }

  for (name, study) in [("buoy", "eels"), ("pier", "eels"), ("weir", "seals")] {
    device = lab.deploy(name, capacity, study)
    season.book.sites.push(Site {
      device,
      study,
      loaded: device.remaining,
      aboard: device.remaining,
    })
  }

  for _ in 0..steps {
    at = Sim.below(3)
    season.take_step(random_step(), at)
    season.check_coverage(season.book.sites[at].study)
    if Sim.below(4) == 0 { season.check_reloads(at) }
    if Sim.below(4) == 0 { season.check_unread_blanks(season.book.sites[at].study) }
  }

  for at in 0..3 {
    season.check_orders(at)
    season.check_cleanings(at)
  }
}
